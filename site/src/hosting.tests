import test_tabs { wait }
import ./steps { host, time }

with test_tabs

test "picking a guest up every second and a half doesn't hold the afternoon back" {
  tab = host("A quiet Tuesday")
  for _ in 0..10 {
    wait(1500ms)
    tab.click("Seat Awa")
    tab.press("escape")
  }

  expect time(tab) == "16:37"
}
