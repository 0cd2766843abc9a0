// Each guest who gives up is named in the news for two seconds, whatever else there is to tell.
import test_tabs { BrowserTab, css, wait }
import ./rules/afternoon { Move }
import ./rules/diary { Hosted }
import ./steps { before_two_give_up, hosted_by_advice, last_toast, open_on, step, time }

with test_tabs

const glance = 250ms

// The news at each glance at the screen.
fn watch(tab: BrowserTab, length: Duration) -> List<Text> {
  var seen = List<Text>()
  for _ in 0..length / glance {
    seen.push(tab.texts(css(".toast")).join(" "))
    wait(glance)
  }

  seen
}

// Only the time between two glances that both saw these words is counted.
fn time_shown(seen: [Text], words: Str) -> Duration {
  var total = 0s
  for i in 1..seen.size {
    if seen[i - 1].contains(words) and seen[i].contains(words) { total += glance }
  }

  total
}

test "a guest who gives up as a kept seat is taken is named, and so is the next to go" {
  var hosted = Hosted(:tuesday, 0)
  for move in [Move.seat(:ousmane, 0), :seat(:awa, 1), :plan(:keep_seat(:ibou, 4))] {
    hosted.make(move)
  }

  for minute in 30..55 {
    if minute == 34 { hosted.make(:seat(:awa, 7)) }
    hosted.pass_minute()
  }

  seen = watch(open_on(hosted, width: 390, height: 664), 12s)
  expect time_shown(seen, "Ibou is in the seat you kept.") >= 2s
  expect time_shown(seen, "Awa couldn't wait for a first round, and has left.") >= 2s
  expect time_shown(seen, "Fatou couldn't wait for a first round, and has left.") >= 2s
}

test "two guests who give up together are both named" {
  seen = watch(open_on(before_two_give_up(), width: 360, height: 640), 8s)
  for name in ["Awa", "Fatou"] { expect time_shown(seen, "{name} couldn't wait") >= 2s }
}

test "three refusals each show at once, and don't wipe out a leaving" {
  (width, height) = each((1280, 800), (390, 664))
  tab = open_on(hosted_by_advice(:tuesday, 20, 0), width: width, height: height)
  tab.click(step("blue"))
  wait(8s)
  expect time(tab) == "16:54"
  for _ in 0..3 {
    tab.click(step("blue"))
    expect last_toast(tab) == "That pot hasn't boiled yet."
    wait(200ms)
  }

  expect time_shown(watch(tab, 7s), "Awa couldn't wait") >= 2s
}
