import test_tabs { BrowserTab, css, in_row }
import ../rules/positions { with_glasses_of }
import ../rules/tea { Round }
import ../steps {
  condition_of, host_tuesday, host_until_tea_is_ready, latest_news, open_on, patience, pour_from,
  step, sweeten, tray, wait_until,
}

with test_tabs

// Each glass's words, as a screen reader finds them.
fn descriptions(tab: BrowserTab) -> List<Text> {
  [1, 2, 3, 4]
    .filter_map(number => tab.attribute("Glass {number}", "aria-describedby"))
    .flat_map(id => tab.texts(css("#{id}")))
}

fn minutes_added_by(tab: BrowserTab, glass: Str, name: Str) -> Int? {
  tab.click(glass)
  before = try patience(tab, name).cut(' ').0.to_int()
  tab.click("Serve {name}")
  after = try patience(tab, name).cut(' ').0.to_int()
  after - before
}

// It's 16:48. The blue pot was sweetened just in time, and the red one has stewed.
fn host_until_red_stews() -> BrowserTab {
  tab = host_tuesday()
  for color in ["blue", "red"] { tab.click(step(color)) }
  for (color, when) in [("blue", "16:47"), ("red", "16:48")] {
    wait_until(tab, when)
    sweeten(tab, color)
  }

  tab
}

test "a glass goes to a guest, comes back used, and is filled only after a rinse" {
  tab = host_until_tea_is_ready()
  for color in ["blue", "blue", "blue", "red"] { pour_from(tab, color) }
  wait_until(tab, "16:44")
  expect tab.count(css(".rounds.ready")) == 2
  tab.click("Serve Awa")
  expect tray(tab) == ["With a guest", "First round", "First round", "First round"]
  expect tab.name_of(css("#rounds-awa")) == "Has had 1 of 3"
    and tab.count(css(".rounds.ready")) == 1

  wait_until(tab, "16:49")
  expect tab.texts(css(".wanted")) == ["1", "2"]
  pour_from(tab, "red")
  expect latest_news(tab).starts_with("There's no clean glass.") and tray(tab)[0] == "Rinse"
  expect condition_of(tab, "red").starts_with("2 glasses")

  wait_until(tab, "16:51")
  tab.click("Glass 1")
  expect tray(tab)[0] == "Rinsing…"
  wait_until(tab, "16:53")
  pour_from(tab, "red")
  expect tray(tab)[0] == "First round" and condition_of(tab, "red").starts_with("1 glass of")
}

test "a second round is refused by someone who hasn't had a first, and can be poured away" {
  tab = host_until_tea_is_ready()
  tab.click(in_row("Blue pot", "Tip out"))
  tab.click(step("blue"))
  wait_until(tab, "16:48")
  sweeten(tab, "blue")
  pour_from(tab, "blue")
  tab.click("Serve Awa")
  expect latest_news(tab) == "Awa is due a first round, and there's none on the tray."

  // The glass in hand is the one that's offered, though there's now a right one on the tray.
  pour_from(tab, "red")
  tab.click("Glass 1")
  expect tab.count(css(".rounds.ready")) == 0
  tab.click("Serve Awa")
  expect latest_news(tab).starts_with("That isn't their next round.")
  expect tab.name_of(css("#rounds-awa")) == "Has had 0 of 3"
  tab.click("Pour away")
  expect tray(tab) == ["Rinsing…", "First round", "Clean", "Clean"]
}

test "a double click on a guest serves one glass" {
  tab = host_until_tea_is_ready()
  for _ in 0..2 { pour_from(tab, "blue") }
  tab.double_click("Serve Awa")
  expect tray(tab) == ["With a guest", "First round", "Clean", "Clean"]
}

test "the glasses from a stewed pot say so once it's dry, and after a reload, and earn less" {
  tab = host_until_red_stews()
  for color in ["blue", "red", "red", "red"] { pour_from(tab, color) }
  wait_until(tab, "16:51")
  stewed = "First round stewed thick foam, hot 22 min"
  expect descriptions(tab) == ["First round thick foam, hot 21 min", stewed, stewed, stewed]
  tab.reload()
  tab.click("Carry on")
  expect descriptions(tab) == ["First round thick foam, hot 21 min", stewed, stewed, stewed]
  expect minutes_added_by(tab, "Glass 1", "Ousmane") == 20
  expect minutes_added_by(tab, "Glass 2", "Awa") == 12
}

test "a guest who's pressed gets the glass that would go cold first, and the stewed one stays" {
  tab = host_until_red_stews()
  pour_from(tab, "red")
  pour_from(tab, "blue", held: 400ms)
  wait_until(tab, "16:50")
  stewed = "First round stewed thick foam, hot 23 min"
  expect descriptions(tab) == [stewed, "First round no foam, hot 22 min", "Clean", "Clean"]
  expect patience(tab, "Awa") == "28 min"
  tab.click("Serve Awa")
  expect patience(tab, "Awa") == "36 min"
  expect descriptions(tab) == [stewed, "With a guest", "Clean", "Clean"]
}

test "every kind of tea says all that decides what it earns, and \"stewed\" only if it is" {
  round = each(Round.all)
  (minutes_left_on, stewing) = each((7, ""), (8, "stewed "))
  tab = open_on(with_glasses_of(round, minutes_left_on))
  expect descriptions(tab)
    == ["no", "thin", "thick"].map(foam => "{round.label} {stewing}{foam} foam, hot 25 min")
      + ["Clean"]
}
