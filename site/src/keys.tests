import test_tabs { css, wait }
import ./steps { host_until_tea_is_ready, tray }

with test_tabs

test "one key pours while another starts a brew, and R rinses" {
  tab = host_until_tea_is_ready()
  tab.key_down("2")
  wait(600ms)
  tab.key_repeat("2")
  tab.press("3")
  wait(550ms)
  tab.key_up("2")
  expect tab.texts(css(".tray small")) == ["thick foam, hot 25 min"]
  expect tab.texts(css(".condition")) == [
    "3 glasses of first round, hot for 25 min.",
    "2 glasses of first round, hot for 25 min.",
    "The first round boils in 10 min.",
  ]

  tab.press("r")
  expect tray(tab)[0] == "First round"
  tab.click("Serve Awa")
  wait(10s)
  tab.press("r")
  expect tray(tab)[0] == "Rinsing…"
}
