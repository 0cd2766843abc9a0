// A glass on the tray says whether its tea is stewed.
import test_tabs { BrowserTab, css }
import ./rules/positions { with_glasses_of }
import ./rules/tea { Round }
import ./steps { host_tuesday, open_on, patience, pour_from, step, sweeten, wait_until }

with test_tabs

// Each glass's words, as a screen reader finds them.
fn descriptions(tab: BrowserTab) -> List<Text> {
  [1, 2, 3, 4]
    .filter_map(number => tab.attribute("Glass {number}", "aria-describedby"))
    .flat_map(id => tab.texts(css("#{id}")))
}

fn minutes_added_by(tab: BrowserTab, glass: Str, name: Str) -> Int? {
  tab.click(glass)
  before = try patience(tab, name).cut(' ').0.to_int()
  tab.click("Serve {name}")
  after = try patience(tab, name).cut(' ').0.to_int()
  after - before
}

test "the glasses from a stewed pot say so once it's dry, and after a reload, and earn less" {
  tab = host_tuesday()
  for color in ["blue", "red"] { tab.click(step(color)) }
  for (color, when) in [("blue", "16:47"), ("red", "16:48")] {
    wait_until(tab, when)
    sweeten(tab, color)
  }

  for color in ["blue", "red", "red", "red"] { pour_from(tab, color) }
  wait_until(tab, "16:51")
  stewed = "First round stewed thick foam, hot 22 min"
  expect descriptions(tab) == ["First round thick foam, hot 21 min", stewed, stewed, stewed]
  tab.reload()
  tab.click("Carry on")
  expect descriptions(tab) == ["First round thick foam, hot 21 min", stewed, stewed, stewed]
  expect minutes_added_by(tab, "Glass 1", "Ousmane") == 20
  expect minutes_added_by(tab, "Glass 2", "Awa") == 12
}

test "a guest who's pressed gets the glass that would go cold first, and the stewed one stays" {
  tab = host_tuesday()
  for color in ["blue", "red"] { tab.click(step(color)) }
  for (color, when) in [("blue", "16:47"), ("red", "16:48")] {
    wait_until(tab, when)
    sweeten(tab, color)
  }

  pour_from(tab, "red")
  pour_from(tab, "blue", held: 400ms)
  wait_until(tab, "16:50")
  stewed = "First round stewed thick foam, hot 23 min"
  expect descriptions(tab) == [stewed, "First round no foam, hot 22 min", "Clean", "Clean"]
  expect patience(tab, "Awa") == "28 min"
  tab.click("Serve Awa")
  expect patience(tab, "Awa") == "36 min"
  expect descriptions(tab) == [stewed, "With a guest", "Clean", "Clean"]
}

test "every kind of tea says all that decides what it earns, and \"stewed\" only if it is" {
  round = each(Round.all)
  (minutes_left_on, stewing) = each((7, ""), (8, "stewed "))
  tab = open_on(with_glasses_of(round, minutes_left_on))
  expect descriptions(tab)
    == ["no", "thin", "thick"].map(foam => "{round.label} {stewing}{foam} foam, hot 25 min")
      + ["Clean"]
}
