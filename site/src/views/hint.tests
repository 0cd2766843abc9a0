import test_tabs { BrowserTab, css }
import ../steps { host, pour_from, seat, step, wait_until }

with test_tabs

fn hint(tab: BrowserTab) -> Text { tab.texts(css(".hint p")).join("") }

test "doing what the aunt says leads to a first glass" {
  tab = host("A quiet Tuesday")
  expect hint(tab).starts_with("Ousmane is at the gate.")
  seat(tab, "Ousmane", 5)
  expect hint(tab).starts_with("Put Awa beside Ousmane, since they both love the sea.")
  seat(tab, "Awa", 6)
  expect hint(tab) == "Put the blue pot on the coals."
  tab.click(step("green"))
  expect hint(tab).starts_with("Ndank ndank.")
  wait_until(tab, "16:40")
  seat(tab, "Fatou", 7)
  expect hint(tab).starts_with("The green pot has boiled.")
  tab.click("Sweeten")
  expect hint(tab).starts_with("Pour from the green pot.")
  pour_from(tab, "green")
  expect hint(tab).starts_with("Fatou's glass is ready.")
}
