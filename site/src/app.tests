import test_tabs { BrowserTab, css, open_blank_tab, open_tab, wait }
import ./acting_out { act_out }
import ./rules/advice { advise }
import ./rules/afternoon { Afternoon, clock_time }
import ./rules/days { Day }
import ./screen { expect_forecasts, expect_screen }
import ./steps { host, host_until_tea_is_ready, step, wait_until }

with test_tabs

test "the page opens on the courtyard" {
  tab = open_tab("/")
  expect tab.texts(css("h1")) == ["Three Glasses Each"] and tab.count(css(".sun")) == 1
}

// Makes one advised move a minute on the page, keeping a copy of the afternoon to get advice from
// and to compare the screen with.
fn play_along(tab: BrowserTab, day: Day, minutes: Int) -> Afternoon {
  var afternoon = day.begin()
  for _ in 0..minutes {
    if advise(afternoon) is some(move) {
      act_out(tab, afternoon, move, :usual)
      afternoon.make(move)
    }

    expect_screen(tab, afternoon)
    afternoon.pass_minute()
    if afternoon.is_over() or not afternoon.needs_more_tea() { break }
    wait_until(tab, clock_time(afternoon.now))
  }

  afternoon
}

test "a whole Friday can be won with the page's controls, and the last talk is hurried along" {
  set_time_limit(3m)
  tab = host("Friday after prayers")
  tab.set_frame_rate(20)
  _ = play_along(tab, :friday, 180)
  wait(15s)
  expect tab.texts(css("h1")) == ["Three glasses each. That's teranga."]
  expect tab.count(css(".stayed")) == 10 and tab.texts(css("#others p")) == ["Nobody."]
}

test "when every seat is taken, the aunt says how to go on without choosing one" {
  set_time_limit(3m)
  tab = host("Wrestling Sunday")
  tab.set_frame_rate(20)
  afternoon = play_along(tab, :sunday, 56)
  tab.click("Seat Yacine")
  expect_forecasts(tab, afternoon, :yacine)
  expect tab.count(css(".seat-choice")) == 0
  expect tab.texts(css(".hint p"))
    == ["Every seat is taken until someone has had all three. Press Yacine again to carry on."]
  tab.click("Seat Yacine")
  wait_until(tab, "16:27")
}

test "a finger can seat a guest, and one tap on a pot takes just one step" {
  tab = open_blank_tab()
  tab.add_touch_screen()
  tab.resize(390, 800)
  tab.visit("/")
  for target in ["A quiet Tuesday", "Seat Awa", "Seat 6", step("red")] { tab.tap(target) }
  expect tab.is_visible("Move Awa") and tab.texts(step("red")) == ["Brewing…"]
  wait(21s)
  tab.tap(step("red"))
  expect tab.texts(step("red")) == ["Hold to pour"]
}

test "pressing things at random never breaks the page" {
  set_time_limit(3m)
  host_until_tea_is_ready().run_random_steps(60)
}
