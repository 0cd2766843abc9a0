import test_tabs { BrowserTab, css, role, wait }
import ./steps {
  close_list, host_tuesday, keep_seat, kept_seats, listed, open_list, sitter, time, wait_until,
}

with test_tabs

fn nephew(tab: BrowserTab) -> Text { tab.texts(css(".nephew")).join("") }

fn open_list_at(tab: BrowserTab, wanted: Str) {
  if tab.is_visible("Close the list") { close_list(tab) }
  wait_until(tab, wanted)
  open_list(tab)
}

fn expect_refused(tab: BrowserTab, errand: Str, reason: Str) {
  before = (listed(tab), nephew(tab), tab.stored(:local, "afternoon"))
  expect tab.is_visible(css(".refused[aria-label='{errand}']"))
  tab.click(errand)
  expect tab.texts(css(".refusal")) == [reason]
  expect (listed(tab), nephew(tab), tab.stored(:local, "afternoon")) == before
}

fn send(tab: BrowserTab, errand: Str) {
  expect not tab.is_visible(css(".refused[aria-label='{errand}']"))
  tab.click(errand)
  expect tab.count(css(".refusal")) == 0
}

const too_soon = "Their new time has to be at least 5 minutes away."

test "the nephew runs three errands, one at a time, and asks nobody twice" {
  tab = host_tuesday()
  open_list(tab)
  expect nephew(tab) == "Your nephew is here, with 3 errands left."
  expect_refused(tab, "Ask Fatou to come sooner", too_soon)

  open_list_at(tab, "16:31")
  send(tab, "Ask Fatou to come later")
  expect listed(tab)[0] == "Fatou 16:46"
  expect nephew(tab) == "Your nephew is back at 16:41, with 2 errands left."

  open_list_at(tab, "16:40")
  expect_refused(
    tab,
    "Ask Ibou to come sooner",
    "Your nephew is out, and can't go again until he's back.",
  )

  open_list_at(tab, "16:41")
  expect nephew(tab) == "Your nephew is here, with 2 errands left."
  expect_refused(
    tab,
    "Ask Fatou to come later",
    "They've been asked already, and nobody can be asked twice.",
  )
  send(tab, "Ask Ibou to come sooner")
  expect listed(tab) == ["Fatou 16:46", "Ibou 16:46", "Binta 17:14", "Lamine 17:22"]
  expect nephew(tab) == "Your nephew is back at 16:51, with 1 errand left."

  close_list(tab)
  wait_until(tab, "16:45")
  expect tab.count(css(".newcomer")) == 0
  wait_until(tab, "16:46")
  expect tab.texts(css(".gateway :is(.name, .patience)")) == ["Fatou", "22 min", "Ibou", "26 min"]

  open_list_at(tab, "16:51")
  send(tab, "Ask Binta to come later")
  expect listed(tab) == ["Lamine 17:22", "Binta 17:24"]
  expect tab.texts(css(".to-come")) == ["2 to come: Lamine in 31 min"]

  open_list_at(tab, "17:01")
  expect nephew(tab) == "Your nephew is here, with 0 errands left."
  expect_refused(tab, "Ask Lamine to come later", "Your nephew has no errands left this afternoon.")
}

test "both the old time and the new have to be five minutes away" {
  tab = host_tuesday()
  open_list_at(tab, "16:32")
  for shift in ["sooner", "later"] {
    expect_refused(
      tab,
      "Ask Fatou to come {shift}",
      "They're less than 5 minutes away, so it's too late to ask.",
    )
  }

  open_list_at(tab, "16:42")
  expect_refused(tab, "Ask Ibou to come sooner", too_soon)
  send(tab, "Ask Ibou to come later")
  expect listed(tab)[0] == "Ibou 17:06"
}

test "a reload brings back the kept seat, the new time and the errand, with the list closed" {
  tab = host_tuesday()
  open_list(tab)
  keep_seat(tab, :ibou, 5)
  send(tab, "Ask Ibou to come sooner")
  open_list_at(tab, "16:33")
  tab.reload()
  wait(10s)
  expect tab.name_of(role(:dialog)) == "Paused" and time(tab) == "16:33"
  tab.click("Carry on")
  expect tab.count(role(:dialog)) == 0 and kept_seats(tab) == ["5 For Ibou"]

  open_list(tab)
  expect listed(tab)[1] == "Ibou 16:46" and tab.is_visible("Seat 5 kept for Ibou")
  expect nephew(tab) == "Your nephew is back at 16:40, with 2 errands left."
  close_list(tab)
  wait_until(tab, "16:46")
  expect sitter(tab, 5) == "Ibou 26 min"
}

test "a double click runs one errand, and isn't then told that it can't" {
  tab = host_tuesday()
  open_list(tab)
  tab.double_click("Ask Ibou to come later")
  expect listed(tab)[1] == "Ibou 17:06" and tab.count(css(".refusal")) == 0
}
