import test_tabs { css, open_blank_tab, open_tab, wait }
import ../steps { host, host_tuesday, seat_ousmane_and_awa }

with test_tabs

test "a day's card keeps its best score through a worse afternoon and a reload" {
  tab = host_tuesday()
  wait(3m)
  tab.click("Host it again")
  wait(3m)
  tab.reload()
  tab.click("Choose another day")
  expect tab.texts(css(".best"))
    == ["Best: 0 of 6, and 1 friendship", "Not hosted yet", "Not hosted yet", "Not hosted yet"]
}

test "storage that's damaged or full doesn't stop the game" {
  tab = open_blank_tab()
  for key in ["settings", "best"] { tab.store(:local, key, "[oops") }
  tab.visit("/")
  tab.set_storage_full(true)
  tab.click("A quiet Tuesday")
  wait(3m)
  expect tab.is_visible("Host it again")
}

test "a better afternoon replaces the best score" {
  tab = host("A quiet Tuesday")
  wait(3m)
  tab.click("Host it again")
  seat_ousmane_and_awa(tab)
  wait(3m)
  tab.click("Choose another day")
  expect tab.texts(css(".best"))[0] == "Best: 0 of 6, and 1 friendship"
}

test "each day's card says how many guests it brings" {
  abouts = open_tab("/").texts(css("[id^=about-]"))
  expect abouts.map(about => "{about.cut('.').0}")
    == ["6 guests", "10 guests", "15 guests", "12 guests"]
}

test "any other day doesn't always begin with the same guest" {
  tab = host("Any other day")
  var first_guests = Set<Text>()
  for _ in 0..5 {
    first_guests.add(tab.texts(css(".name"))[0])
    for label in ["Pause and help", "Abandon this afternoon", "Any other day"] { tab.click(label) }
  }

  expect first_guests.size > 1
}

test "an abandoned afternoon gets no score" {
  tab = host("A quiet Tuesday")
  for label in ["Pause and help", "Abandon this afternoon"] { tab.click(label) }
  expect tab.texts(css(".best"))[0] == "Start here"
}
