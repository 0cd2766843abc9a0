import test_tabs { BrowserTab, css, role, wait }
import ./steps {
  condition_of, host, host_until_tea_is_ready, patience, pour_from, step, time, tray, wait_until,
}

with test_tabs

fn is_paused(tab: BrowserTab) -> Bool { tab.count(role(:dialog)) == 1 }

fn is_first_screen(tab: BrowserTab) -> Bool { tab.texts(css("h1")) == ["Three Glasses Each"] }

test "a reload in the middle of a pour brings the afternoon back, paused, with no tea lost" {
  tab = host_until_tea_is_ready()
  wait_until(tab, "16:41")
  pour_from(tab, "blue")
  tab.click("Serve Awa")
  wait_until(tab, "16:43")
  tab.click(step("red"))
  wait(700ms)
  tab.reload()
  for _ in 0..2 {
    expect is_paused(tab) and time(tab) == "16:43"
    wait(10s)
  }

  tab.click("Carry on")
  expect ["Ousmane", "Awa"].map(name => patience(tab, name)) == ["55 min", "57 min"]
  expect tab.texts(css(".gateway .name, .gateway .patience")) == ["Fatou", "15 min"]
  expect condition_of(tab, "blue") == "2 glasses of first round, hot for 22 min."
  expect condition_of(tab, "red") == "3 glasses of first round, hot for 22 min."
  expect tray(tab) == ["With a guest", "Clean", "Clean", "Clean"]
  expect tab.count(css(".close-up")) == 0

  wait_until(tab, "16:45")
  expect tray(tab)[0] == "With a guest"
  wait_until(tab, "16:46")
  expect tray(tab)[0] == "Rinse"
  wait_until(tab, "16:59")
  expect tab.is_visible("0 friendships")
  wait_until(tab, "17:00")
  expect tab.name_of(css(".heart")) == "Awa and Ousmane are friends"
}

test "a finished afternoon comes back as its picture, until another day is chosen" {
  tab = host("Any other day")
  wait(7m)
  ending = tab.screen()
  expect ending.contains("Any other day: 0 of 12 stayed")
  tab.reload()
  expect tab.screen() == ending
  tab.click("Choose another day")
  tab.reload()
  expect is_first_screen(tab)
}
