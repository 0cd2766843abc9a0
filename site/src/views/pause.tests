import test_tabs { css, role, wait }
import ../steps { condition_of, host, host_until_tea_is_ready, step, time }

with test_tabs

test "nothing happens while it's paused, by the button, the key or a hidden tab" {
  tab = host("A quiet Tuesday")
  match each(0..3) {
    0 => tab.click("Pause and help")
    1 => tab.press("p")
    else => {
      tab.hide()
      wait(1m)
      tab.show()
    }
  }

  tab.press("1")
  wait(1m)
  tab.click("Carry on")
  expect time(tab) == "16:30" and tab.texts(step("blue")) == ["Brew first round"]
  wait(3s)
  expect time(tab) == "16:31"
}

test "pausing in the middle of a pour calls the pour off" {
  tab = host_until_tea_is_ready()
  tab.key_down("1")
  wait(500ms)
  tab.press("p")
  tab.key_up("1")
  wait(3s)
  tab.press("escape")
  wait(3s)
  expect condition_of(tab, "blue").starts_with("3 glasses") and tab.count(role(:dialog)) == 0
}

test "the pace and the advice are as they were left, even after a reload" {
  tab = host("A quiet Tuesday")
  expect tab.count(css(".hint")) == 1
  for label in ["Pause and help", "Slow", "Your aunt's advice"] { tab.click(label) }
  tab.reload()
  tab.click("Carry on")
  wait(36s)
  expect time(tab) == "16:40" and tab.count(css(".hint")) == 0
}

test "an abandoned afternoon leaves nothing behind in the next" {
  tab = host_until_tea_is_ready()
  for label in ["Seat Fatou", "Pause and help", "Abandon this afternoon", "Wrestling Sunday"] {
    tab.click(label)
  }

  wait(3s)
  expect time(tab) == "15:31" and tab.texts(css(".name")) == ["Lamine", "Ndèye"]
  expect tab.texts(step("blue")) == ["Brew first round"]
}

test "the pace that's shown as chosen is the one that the clock keeps" {
  (pace, after_a_while) = each(("Slow", "16:36"), ("Steady", "16:40"), ("Brisk", "16:46"))
  tab = host("A quiet Tuesday")
  for label in ["Pause and help", pace] { tab.click(label) }
  expect tab.texts(css("[aria-pressed=true]")) == [pace]
  tab.click("Carry on")
  wait(21500ms)
  expect time(tab) == after_a_while
}

test "the advice can be turned back on" {
  tab = host("A quiet Tuesday")
  tab.click("Pause and help")
  for is_on in [false, true] {
    tab.click("Your aunt's advice")
    expect tab.is_checked("Your aunt's advice") == is_on
  }

  tab.click("Carry on")
  expect tab.count(css(".hint")) == 1
}

test "the instructions give the game's own numbers" {
  tab = host("A quiet Tuesday")
  tab.click("Pause and help")
  for words in [
    "Left 8 minutes longer, it stews.",
    "stays hot for 25 minutes",
    "30 minutes of talk",
    "4 more minutes to spare, or 7 with thin foam and 10 with thick. Stewed tea gives 4 fewer.",
    "10 minutes sooner or later. Both times must be at least 5 minutes away.",
    "He's back in 10 minutes, and runs 3 errands an afternoon.",
  ] {
    expect tab.has_text(css(".help"), words)
  }
}

test "the instructions explain pouring a glass back, and when it's too late" {
  tab = host("A quiet Tuesday")
  tab.click("Pause and help")
  for words in [
    "Pour back is offered when you press a full glass.",
    "unless that pot has had a new brew or new leaves.",
  ] {
    expect tab.has_text(css(".help"), words)
  }
}
