import test_tabs { css }
import ./steps { host_until_tea_is_ready, latest_news, pour_from, seat, wait_until }

with test_tabs

test "a guest leaving, a friendship and cold tea are each announced once, as they happen" {
  tab = host_until_tea_is_ready()
  wait_until(tab, "16:57")
  expect tab.count(css(".piece")) == 0
  wait_until(tab, "16:59")
  expect tab.texts(css(".piece")) == ["Fatou couldn't wait for a first round, and has left. ×"]
  wait_until(tab, "17:01")
  expect tab.texts(css(".piece")) == ["Awa and Ousmane have made friends over the sea. ×"]
  wait_until(tab, "17:05")
  expect tab.texts(css(".piece")) == ["Some tea has gone cold. ×"]
}

test "a guest who leaves halfway is said to have missed their next round" {
  tab = host_until_tea_is_ready()
  seat(tab, "Fatou", 8)
  pour_from(tab, "blue")
  tab.click("Serve Fatou")

  // She came at 16:36 with 22 minutes to spare, sipped for 5, and earned 10.
  wait_until(tab, "17:13")
  expect latest_news(tab) == "Fatou couldn't wait for a second round, and has left."
}

test "guests who come for their seats in the same minute share one piece of news" {
  expect words_for_kept_seats([:fatou, :ibou], [:pape])
    == "Fatou and Ibou are in the seats you kept. Pape's seat was taken, so Pape is at the gate."
  expect words_for_kept_seats([], [:fatou, :ibou])
    == "Fatou and Ibou are at the gate, as their seats were taken."
}
