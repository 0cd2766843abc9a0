import test_tabs { css, open_blank_tab, wait }
import ../steps { host, seat }

with test_tabs

test "a day's card keeps its best score through a worse afternoon and a reload" {
  tab = host("A quiet Tuesday")
  seat(tab, "Ousmane", 1)
  seat(tab, "Awa", 2)
  wait(3m)
  tab.click("Host it again")
  wait(3m)
  tab.reload()
  expect tab.texts(css(".best"))
    == ["Best: 0 of 6, and 1 friendship", "Not hosted yet", "Not hosted yet", "Not hosted yet"]
}

test "storage that's damaged or full doesn't stop the game" {
  tab = open_blank_tab()
  for key in ["settings", "best"] { tab.store(:local, key, "[oops") }
  tab.visit("/")
  tab.set_storage_full(true)
  tab.click("A quiet Tuesday")
  wait(3m)
  expect tab.is_visible("Host it again")
}
