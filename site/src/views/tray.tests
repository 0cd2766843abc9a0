import test_tabs { css, in_row }
import ../steps {
  condition_of, host_until_tea_is_ready, latest_news, pour_from, step, sweeten, tray, wait_until,
}

with test_tabs

test "a glass goes to a guest, comes back used, and is filled only after a rinse" {
  tab = host_until_tea_is_ready()
  for color in ["blue", "blue", "blue", "red"] { pour_from(tab, color) }
  wait_until(tab, "16:44")
  expect tab.count(css(".rounds.ready")) == 2
  tab.click("Serve Awa")
  expect tray(tab) == ["With a guest", "First round", "First round", "First round"]
  expect tab.name_of(css("#rounds-awa")) == "Has had 1 of 3"
    and tab.count(css(".rounds.ready")) == 1

  wait_until(tab, "16:49")
  expect tab.texts(css(".wanted")) == ["1", "2"]
  pour_from(tab, "red")
  expect latest_news(tab).starts_with("There's no clean glass.") and tray(tab)[0] == "Rinse"
  expect condition_of(tab, "red").starts_with("2 glasses")

  wait_until(tab, "16:51")
  tab.click("Glass 1")
  expect tray(tab)[0] == "Rinsing…"
  wait_until(tab, "16:53")
  pour_from(tab, "red")
  expect tray(tab)[0] == "First round" and condition_of(tab, "red").starts_with("1 glass of")
}

test "a second round is refused by someone who hasn't had a first, and can be poured away" {
  tab = host_until_tea_is_ready()
  tab.click(in_row("Blue pot", "Tip out"))
  tab.click(step("blue"))
  wait_until(tab, "16:48")
  sweeten(tab, "blue")
  pour_from(tab, "blue")
  tab.click("Serve Awa")
  expect latest_news(tab) == "Awa is due a first round, and there's none on the tray."

  // The glass in hand is the one that's offered, though there's now a right one on the tray.
  pour_from(tab, "red")
  tab.click("Glass 1")
  expect tab.count(css(".rounds.ready")) == 0
  tab.click("Serve Awa")
  expect latest_news(tab).starts_with("That isn't their next round.")
  expect tab.name_of(css("#rounds-awa")) == "Has had 0 of 3"
  tab.click("Pour away")
  expect tray(tab) == ["Rinsing…", "First round", "Clean", "Clean"]
}

test "a double click on a guest serves one glass" {
  tab = host_until_tea_is_ready()
  for _ in 0..2 { pour_from(tab, "blue") }
  tab.double_click("Serve Awa")
  expect tray(tab) == ["With a guest", "First round", "Clean", "Clean"]
}
