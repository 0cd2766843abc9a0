import random
import test_tabs { BrowserTab, css, wait }
import ./steps { host, time }

with test_tabs

test "picking a guest up every second and a half doesn't hold the afternoon back" {
  tab = host("A quiet Tuesday")
  for _ in 0..10 {
    wait(1500ms)
    tab.click("Seat Awa")
    tab.press("escape")
  }

  expect time(tab) == "16:37"
}

type Stop = put_back | seat | pause | hide | list

fn stop_the_clock(tab: BrowserTab, stop: Stop, length: Duration) {
  match stop {
    :put_back | :seat => tab.click(css("#tag-ousmane"))
    :pause => tab.press("p")
    :hide => tab.hide()
    :list => tab.press("g")
  }

  wait(length)
  match stop {
    :put_back | :list => tab.press("escape")
    :seat => tab.click("Seat 1")
    :pause => tab.click("Carry on")
    :hide => {
      tab.show()
      tab.click("Carry on")
    }
  }
}

test "the clock shows all the time that it has run, however that's broken up" {
  var rng = random.new(each(0..3))
  tab = host("A quiet Tuesday")

  // With the 300 ms that `host` waits, this keeps every spell from ending right on a tick.
  wait(50ms)
  var time_run = 350ms
  for _ in 0..14 {
    spell = rng.below(46) * 100ms
    wait(spell)
    time_run += spell
    stop_the_clock(tab, Stop.all[rng.below(Stop.all.size)], rng.below(46) * 100ms)
    expect time(tab) == "16:{30 + time_run / 2s}"
  }
}

test "a new afternoon begins with a whole minute" {
  tab = host("A quiet Tuesday")
  wait(1500ms)
  for label in ["Pause and help", "Abandon this afternoon", "A quiet Tuesday"] { tab.click(label) }
  wait(1900ms)
  expect time(tab) == "16:30"
  wait(200ms)
  expect time(tab) == "16:31"
}
