import test_tabs { css, wait }
import ./steps { host, host_until_tea_is_ready, pour_from, time, tray }

with test_tabs

test "one key pours while another starts a brew, and R rinses" {
  tab = host_until_tea_is_ready()
  tab.key_down("2")
  wait(600ms)
  tab.key_repeat("2")
  tab.press("3")
  wait(550ms)
  tab.key_up("2")
  expect tab.texts(css(".tray small")) == ["thick foam, hot 25 min"]
  expect tab.texts(css(".condition")) == [
    "3 glasses of first round, hot for 25 min.",
    "2 glasses of first round, hot for 25 min.",
    "The first round boils in 10 min.",
  ]

  tab.press("r")
  expect tray(tab)[0] == "First round"
  tab.click("Serve Awa")
  wait(10s)
  tab.press("r")
  expect tray(tab)[0] == "Rinsing…"
}

test "R finds the used glass wherever it is, and leaves the full ones alone" {
  tab = host_until_tea_is_ready()
  for _ in 0..3 { pour_from(tab, "blue") }
  for target in ["Glass 2", "Serve Awa"] { tab.click(target) }
  wait(10s)
  for _ in 0..2 { tab.press("r") }
  expect tray(tab) == ["First round", "Rinsing…", "First round", "Clean"]
}

test "the keys do nothing once the afternoon is over" {
  tab = host("A quiet Tuesday")
  wait(4m)
  for key in ["1", "p"] { tab.press(key) }
  expect tab.count(css(".piece")) == 0
  tab.click("Host it again")
  wait(3s)
  expect time(tab) == "16:31"
}
