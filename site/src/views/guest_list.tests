import test_tabs { css, role, wait }
import ../rules/diary { Hosted }
import ../steps {
  close_list, condition_of, host, host_tuesday, host_until_tea_is_ready, listed, open_list, open_on,
  step, time, tray, wait_until,
}

with test_tabs

test "the list has everyone who's still to come, and nothing happens while it's open" {
  tab = host_tuesday()
  expect tab.texts(css(".to-come")) == ["4 to come: Fatou in 6 min"]
  if each(true, false) { open_list(tab) } else { tab.press("g") }
  expect listed(tab) == ["Fatou 16:36", "Ibou 16:56", "Binta 17:14", "Lamine 17:22"]
  expect tab.texts(css(".loves"))
    == ["music and cooking", "football and music", "wrestling and cooking", "the sea and wrestling"]
  expect tab.texts(css(".spare")) == ["22 min", "26 min", "32 min", "22 min"]

  wait(10s)
  tab.press("1")
  if each(true, false) { close_list(tab) } else { tab.press("escape") }
  expect time(tab) == "16:30" and tab.texts(step("blue")) == ["Brew first round"]
  wait(2s)
  expect time(tab) == "16:31" and tab.texts(css(".to-come")) == ["4 to come: Fatou in 5 min"]
}

test "the longest list is all there" {
  tab = host("Wrestling Sunday")
  open_list(tab)
  expect listed(tab).size == 13 and listed(tab).last() == "Ousmane 17:46"
}

test "with nobody left to come, the control and the list say so" {
  tab = host_tuesday()
  wait_until(tab, "17:21")
  expect tab.texts(css(".to-come")) == ["1 to come: Lamine in 1 min"]
  wait_until(tab, "17:22")
  tab.click("Nobody left to come")
  expect listed(tab) == [] and tab.is_visible("Nobody is left to come.")
}

test "opening the list puts down whatever is in hand" {
  tab = host_tuesday()
  tab.click("Move Awa")
  expect tab.count(css(".picked")) == 1
  open_list(tab)
  close_list(tab)
  wait(2s)
  expect tab.count(css(".picked")) == 0 and time(tab) == "16:31"
}

test "opening the list calls off a pour, with no tea lost" {
  tab = host_until_tea_is_ready()
  tab.key_down("1")
  wait(1100ms)
  expect tab.count(css(".close-up")) == 1
  tab.press("g")
  tab.press("escape")
  tab.key_up("1")
  wait(2s)
  expect condition_of(tab, "blue").starts_with("3 glasses")
  expect tray(tab) == ["Clean", "Clean", "Clean", "Clean"]
}

test "a press outside the list neither closes it nor makes a move" {
  tab = host_tuesday()
  pot = tab.bounding_box(step("blue"))
  open_list(tab)
  list = tab.bounding_box(role(:dialog))
  tab.point_at(role(:dialog), pot.x + 9.0 - list.x, pot.y + 9.0 - list.y)
  tab.pointer_down()
  tab.pointer_up()
  tab.press("1")
  expect listed(tab).size == 4
  tab.press("escape")
  expect listed(tab) == [] and tab.texts(step("blue")) == ["Brew first round"]
}

test "in Chromium, Escape still closes the list after an errand has moved the focused guest's row" {
  (name, shift) = each(("Binta", "later"), ("Lamine", "sooner"))
  tab = open_on(Hosted(:tuesday, 0), width: 844, height: 390)
  open_list(tab)
  tab.click("Ask {name} to come {shift}")
  expect listed(tab)[2].starts_with("Lamine") and tab.is_focused("Ask {name} to come {shift}")
  tab.press("escape")
  expect listed(tab) == []
}

test "the list is still open after a pause, and closed in a new afternoon" {
  tab = host_tuesday()
  open_list(tab)
  tab.hide()
  tab.show()
  if each(true, false) {
    tab.click("Carry on")
    wait(10s)
    expect listed(tab).size == 4 and time(tab) == "16:30"
  } else {
    for label in ["Abandon this afternoon", "A quiet Tuesday"] { tab.click(label) }
    wait(3s)
    expect tab.count(role(:dialog)) == 0 and time(tab) == "16:31"
  }
}
