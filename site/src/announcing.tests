import test_tabs { css }
import ./steps { host_until_tea_is_ready, wait_until }

with test_tabs

test "a guest leaving, a friendship and cold tea are each announced once, as they happen" {
  tab = host_until_tea_is_ready()
  wait_until(tab, "16:57")
  expect tab.count(css(".toast")) == 0
  wait_until(tab, "16:59")
  expect tab.texts(css(".toast")) == ["Fatou couldn't wait for a first round, and has left. ×"]
  wait_until(tab, "17:01")
  expect tab.texts(css(".toast")) == ["Awa and Ousmane have made friends over the sea. ×"]
  wait_until(tab, "17:05")
  expect tab.texts(css(".toast")) == ["Some tea has gone cold. ×"]
}
