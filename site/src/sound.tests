import test_tabs { wait }
import ./steps { host, host_until_tea_is_ready, pour_from, tray }

with test_tabs

test "the sound stays off after a reload" {
  tab = host("A quiet Tuesday")
  tab.reload()
  tab.click("Carry on")
  expect tab.is_visible("Turn the sound on")
}

test "the game plays on through the sounds of a pour, a serve and the news" {
  tab = host_until_tea_is_ready()
  tab.click("Turn the sound on")
  pour_from(tab, "blue")
  tab.click("Serve Awa")
  wait(1m)
  expect tray(tab)[0] == "Rinse" and tab.is_visible("1 friendship")
}
