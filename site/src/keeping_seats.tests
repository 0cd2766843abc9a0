import test_tabs { BrowserTab, css, role, wait }
import ./rules/afternoon { Move }
import ./rules/diary { Hosted }
import ./rules/positions { make_moves, pass_until, seated_tuesday }
import ./steps {
  close_list, condition_of, host_tuesday, host_until_tea_is_ready, keep_seat, kept_seats,
  latest_news, listed, open_list, open_on, patience, sitter, step, time, wait_until,
}

with test_tabs

fn at_the_gate(tab: BrowserTab) -> List<Text> { tab.texts(css(".gateway :is(.name, .patience)")) }

test "a guest takes the seat that was kept, and waits there as long as it showed" {
  tab = host_tuesday()
  open_list(tab)
  tab.click("Keep a seat for Fatou")
  wait(10s)
  expect tab.texts(css(".forecast b"))
    == [44, 22, 44, 22, 22, 22, 22, 22].map(minutes => "{minutes} min")
  tab.click("Seat 3")
  expect time(tab) == "16:30" and tab.is_focused("Seat 3 kept for Fatou")
  close_list(tab)

  wait_until(tab, "16:35")
  expect patience(tab, "Awa") == "43 min" and kept_seats(tab) == ["3 For Fatou"]
  wait_until(tab, "16:36")
  expect [1, 2, 3].map(number => sitter(tab, number))
    == ["Ousmane 62 min", "Awa 63 min", "Fatou 44 min"]
  expect latest_news(tab) == "Fatou is in the seat you kept." and kept_seats(tab) == []
  friends = css("[aria-label='Awa and Fatou are friends']")
  wait_until(tab, "17:05")
  expect not tab.is_visible(friends)
  wait_until(tab, "17:06")
  expect tab.is_visible(friends)
}

test "a seat stays kept with someone in it, and its guest then waits at the gate" {
  tab = host_tuesday()
  open_list(tab)
  keep_seat(tab, :fatou, 3)
  keep_seat(tab, :fatou, 5)
  keep_seat(tab, :ibou, 5)
  expect kept_seats(tab) == ["5 For Ibou"]
  keep_seat(tab, :fatou, 3)
  close_list(tab)
  for target in ["Move Awa", "Seat 3"] { tab.click(target) }
  expect kept_seats(tab) == ["3 For Fatou", "5 For Ibou"]

  wait_until(tab, "16:36")
  expect sitter(tab, 3).starts_with("Awa") and at_the_gate(tab) == ["Fatou", "22 min"]
  expect latest_news(tab) == "Fatou's seat was taken, so Fatou is at the gate."
  expect kept_seats(tab) == ["5 For Ibou"]
}

// Awa's seat is kept for Binta, and she has two glasses with thick foam. At 17:09 her third is
// ready.
fn until_awas_third_glass() -> Hosted {
  var hosted = seated_tuesday()
  hosted.make(:plan(:keep_seat(:binta, 1)))
  for glass, minutes in [10, 8, 7] {
    hosted.make(:chore(:brew(0)))
    for _ in 0..minutes { hosted.pass_minute() }
    make_moves(edit hosted, [:chore(:sweeten(0)), :chore(:pour(0, :thick)), :chore(:tip_out(0))])
    if glass < 2 { hosted.make(:serve(glass, :awa)) }
  }

  pass_until(edit hosted, 17, 9)
  hosted
}

test "a guest who has finished gives up a kept seat, but not one who's still sipping" {
  (handed_over, has_finished) = each(("17:09", true), ("17:10", false))
  tab = open_on(until_awas_third_glass())
  wait_until(tab, handed_over)
  tab.click("Serve Awa")
  wait_until(tab, "17:14")
  expect tab.is_visible("1 of 6 had all three") and kept_seats(tab) == []
  if has_finished {
    expect sitter(tab, 2) == "Binta 32 min" and not tab.is_visible(css("[data-guest=Awa]"))
  } else {
    expect sitter(tab, 2).starts_with("Awa") and tab.is_visible(css("[data-guest=Awa] .raised-arm"))
    expect tab.texts(css(".gateway [data-guest=Binta] .patience")) == ["32 min"]
  }
}

test "a seat that's given up is no longer kept" {
  tab = host_tuesday()
  open_list(tab)
  keep_seat(tab, :fatou, 3)
  keep_seat(tab, :ibou, 4)
  tab.click("Give up Fatou's seat")
  expect kept_seats(tab) == ["4 For Ibou"] and tab.is_focused("Keep a seat for Fatou")
  close_list(tab)
  wait_until(tab, "16:36")
  expect at_the_gate(tab) == ["Fatou", "22 min"] and latest_news(tab) == ""
}

test "while a seat is being chosen, no other move can be made, and the way out is by the list" {
  tab = host_until_tea_is_ready()
  open_list(tab)
  tab.click("Keep a seat for Ibou")
  for key in ["1", "3"] { tab.press(key) }
  expect tab.count(css(".close-up")) == 0
  expect tab.count(css(":is(.tag button, .serve, .handle, .pot button, .glass):not([inert] *)"))
    == 0
  if each(true, false) { tab.press("escape") } else { tab.click("Back to the list") }
  wait(10s)
  expect listed(tab).size == 3 and kept_seats(tab) == []
  tab.press("escape")
  expect time(tab) == "16:40" and tab.texts(step("green")) == ["Brew first round"]
  expect condition_of(tab, "blue").starts_with("3 glasses") and tab.count(role(:dialog)) == 0
}
