// Pouring a glass back, through the page's own controls.
import test_tabs { BrowserTab, css, in_row, role, wait }
import ./steps {
  condition_of, host_tuesday, latest_news, patience, pour_from, step, sweeten, time, tray,
  wait_until,
}

with test_tabs

// A pour that's held for only this long has no foam.
const fumbled = 400ms

// These pots are brewed at 16:30, and the blue one is sweetened at 16:40. It's now 16:41.
fn host_with(pots: [Str]) -> BrowserTab {
  tab = host_tuesday()
  for color in pots { tab.click(step(color)) }
  wait_until(tab, "16:40")
  sweeten(tab, "blue")
  wait_until(tab, "16:41")
  tab
}

fn pour_back(tab: BrowserTab, number: Int) {
  tab.click("Glass {number}")
  expect tab.is_visible("Pour away") and not tab.is_visible(css(".refused"))
  tab.click("Pour back")
}

test "a fumbled glass goes back into the pot, and the next pour has its own foam" {
  tab = host_with(["blue"])
  pour_from(tab, "blue", held: fumbled)
  wait_until(tab, "16:42")
  expect tab.texts(css(".tray small")) == ["no foam, hot 23 min"]
  pour_back(tab, 1)
  expect condition_of(tab, "blue") == "3 glasses of first round, hot for 23 min."
  expect tray(tab) == ["Rinsing…", "Clean", "Clean", "Clean"] and tab.count(css(".picked")) == 0

  wait_until(tab, "16:43")
  pour_from(tab, "blue")
  expect tray(tab) == ["Rinsing…", "First round", "Clean", "Clean"]
  wait_until(tab, "16:44")
  expect tray(tab)[0] == "Clean" and patience(tab, "Awa") == "34 min"
  tab.click("Serve Awa")
  expect patience(tab, "Awa") == "54 min"
}

test "a pot that was poured dry has a glass to pour again, which goes cold with the rest" {
  tab = host_with(["blue"])
  for _ in 0..3 { pour_from(tab, "blue") }
  wait_until(tab, "16:44")
  expect tab.texts(step("blue")) == ["Brew second round"]
  wait_until(tab, "16:45")
  pour_back(tab, 2)
  expect condition_of(tab, "blue") == "1 glass of first round, hot for 20 min."
  expect tray(tab) == ["First round", "Rinsing…", "First round", "Clean"]

  wait_until(tab, "17:04")
  expect tab.texts(step("blue")) == ["Hold to pour"]
  wait_until(tab, "17:05")
  expect tray(tab) == ["Rinse", "Clean", "Rinse", "Clean"]
  expect tab.texts(step("blue")) == ["Brew second round"]
}

test "stewed tea goes back to its own pot, and is still stewed" {
  tab = host_with(["blue", "red"])
  wait_until(tab, "16:48")
  sweeten(tab, "red")
  for color in ["blue", "red"] { pour_from(tab, color) }
  wait_until(tab, "16:50")
  pour_back(tab, 2)
  expect condition_of(tab, "red") == "3 glasses of stewed first round, hot for 23 min."
  expect condition_of(tab, "blue") == "2 glasses of first round, hot for 15 min."

  pour_from(tab, "red")
  wait_until(tab, "16:52")
  expect patience(tab, "Awa") == "26 min"
  for target in ["Glass 3", "Serve Awa"] { tab.click(target) }
  expect patience(tab, "Awa") == "38 min"
}

test "thick foam is lost in the pot, and a glass that has been served can't go back" {
  tab = host_with(["blue"])
  pour_from(tab, "blue")
  wait_until(tab, "16:42")
  expect tab.texts(css(".tray small")) == ["thick foam, hot 23 min"]
  pour_back(tab, 1)
  wait_until(tab, "16:44")
  pour_from(tab, "blue", held: fumbled)
  wait_until(tab, "16:46")
  expect tab.texts(css("#glass-0 small")) == ["no foam, hot 19 min"]
  expect patience(tab, "Awa") == "32 min"
  tab.click("Serve Awa")
  expect patience(tab, "Awa") == "40 min"

  for (when, caption) in [("16:47", "With a guest"), ("16:51", "Rinse")] {
    wait_until(tab, when)
    expect tray(tab)[0] == caption
    tab.click("Glass 1")
    expect not tab.is_visible("Pour back") and condition_of(tab, "blue").starts_with("2 glasses")
  }
}

// A version that had no "Pour back" kept this at 16:42, with one glass poured.
const kept_before_pouring_back = `{"day":"tuesday","seed":359800,"entries":[`
  + `{"move":{"seat":["ousmane",0]}},{"move":{"seat":["awa",1]}},{"move":{"chore":{"brew":0}}},`
  + `"minute",`.repeat(10)
  + `{"move":{"chore":{"sweeten":0}}},"minute",{"move":{"chore":{"pour":[0,"thick"]}}},"minute"]}`

test "a glass can be poured back after a reload, and another reload keeps that" {
  tab = host_with(["blue"])
  if each(true, false) {
    pour_from(tab, "blue")
    wait_until(tab, "16:42")
  } else {
    tab.store(:local, "afternoon", kept_before_pouring_back)
  }

  tab.reload()
  tab.click("Carry on")
  pour_back(tab, 1)
  tab.reload()
  wait(5s)
  expect tab.count(role(:dialog)) == 1 and time(tab) == "16:42"
  tab.click("Carry on")
  expect condition_of(tab, "blue") == "3 glasses of first round, hot for 23 min."
  expect tray(tab) == ["Rinsing…", "Clean", "Clean", "Clean"]

  // It's kept in this form, so that a later version can read it.
  kept = tab.stored(:local, "afternoon") else panic("the afternoon has been kept")
  expect kept.ends_with(`"minute",{"move":{"chore":{"pour_back":0}}}]}`)
}

test "once its pot has moved on, a glass stays in hand, and the host is told why" {
  tab = host_with(["blue"])
  for _ in 0..3 { pour_from(tab, "blue") }
  wait_until(tab, "16:44")
  tab.click(each(step("blue"), in_row("Blue pot", "New leaves")))
  before = condition_of(tab, "blue")
  tab.click("Glass 2")
  expect tab.texts(css(".refused")) == ["Pour back"]
  tab.click("Pour back")
  expect latest_news(tab)
    == "That tea can't go back. Its pot has since been brewed again, or given new leaves."
  expect condition_of(tab, "blue") == before and tab.name_of(css(".picked")) == "Glass 2"
  tab.click("Serve Awa")
  expect tray(tab) == ["First round", "With a guest", "First round", "Clean"]
}
