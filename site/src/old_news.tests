// The news tells only of the afternoon that's being hosted.
import test_tabs { BrowserTab, becomes_true, css, wait }
import ./rules/positions { before_two_give_up }
import ./steps { host, latest_news, open_on, time, wait_until }

with test_tabs

fn expect_a_start_with_no_news(tab: BrowserTab) {
  expect time(tab) == "16:30"
  always(() => tab.count(css(".piece")) == 0, () => wait(10s))
}

test "a Tuesday that follows an abandoned one doesn't say that Awa has left" {
  tab = host("A quiet Tuesday")
  wait_until(tab, "16:54")
  expect latest_news(tab).starts_with("Awa couldn't wait")
  for target in ["Pause and help", "Abandon this afternoon", "A quiet Tuesday"] {
    tab.click(target)
  }

  expect_a_start_with_no_news(tab)
}

test "a Tuesday that's hosted again doesn't say that Lamine has left" {
  tab = host("A quiet Tuesday")
  for target in ["Pause and help", "Brisk", "Carry on"] { tab.click(target) }
  wait_until(tab, "17:44")
  expect latest_news(tab).starts_with("Lamine couldn't wait")
  expect becomes_true(3s, () => tab.is_visible("Host it again"))
  wait(1500ms)
  tab.click("Host it again")
  expect_a_start_with_no_news(tab)
}

test "a refusal doesn't follow the host to a new afternoon, nor does the news that waits behind it" {
  tab = open_on(before_two_give_up())
  tab.resize(360, 640)
  wait(2100ms)
  tab.click("Serve Ousmane")
  expect latest_news(tab).starts_with("Ousmane is due")
  for target in ["Pause and help", "Abandon this afternoon", "A quiet Tuesday"] {
    tab.click(target)
  }

  expect_a_start_with_no_news(tab)
}
