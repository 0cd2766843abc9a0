import test_tabs { css, in_row, wait }
import ../steps {
  condition_of, host, host_until_tea_is_ready, latest_news, step, sweeten, wait_until,
}

with test_tabs

test "a pot's card counts down to the boil, to stewing, and to going cold" {
  tab = host("A quiet Tuesday")
  tab.click(step("blue"))
  wait_until(tab, "16:37")
  expect condition_of(tab, "blue") == "The first round boils in 3 min."
  tab.click(step("blue"))
  expect latest_news(tab) == "That pot hasn't boiled yet."
  wait_until(tab, "16:47")
  expect condition_of(tab, "blue") == "The first round has boiled, and stews in 1 min."
  wait_until(tab, "16:48")
  expect condition_of(tab, "blue") == "The first round has stewed."
  tab.click("Sweeten")
  wait_until(tab, "17:12")
  expect condition_of(tab, "blue") == "3 glasses of stewed first round, hot for 1 min."
  wait_until(tab, "17:13")
  expect condition_of(tab, "blue") == "Empty. Next is Ñaareel, sweet, with mint."
}

test "two pots go on the burners, and the third stays on the mat" {
  tab = host("A quiet Tuesday")
  for color in ["green", "blue", "red"] { tab.click(step(color)) }
  expect latest_news(tab).starts_with("Both burners are taken.")
  expect tab.texts(css(".step")) == ["Brewing…", "Brew first round", "Brewing…"]
  for (color, place) in [("green", "260px 84px"), ("blue", "520px 84px"), ("red", "390px 136px")] {
    expect (tab.attribute(css(".teapot-{color}"), "style") else "").contains(place)
  }
}

test "after three rounds a pot offers only a change of leaves" {
  tab = host("A quiet Tuesday")
  for left in ["2 rounds", "1 round", "0 rounds"] {
    tab.click(step("red"))
    expect tab.name_of(css("#pot-red .leaves")) == "{left} left in these leaves"
    wait(20s)
    sweeten(tab, "red")
    tab.click(in_row("Red pot", "Tip out"))
  }

  expect tab.count(css(".spent")) == 3
  expect condition_of(tab, "red") == "These leaves have given all three rounds."
  tab.click("Change the leaves")
  expect tab.texts(step("red")) == ["Brew first round"]
}

test "leaves can be changed early, but only once the pot is empty" {
  tab = host("A quiet Tuesday")
  tab.click(step("red"))
  wait(20s)
  tab.click("Sweeten")
  expect tab.is_disabled(in_row("Red pot", "New leaves"))
  tab.click(in_row("Red pot", "Tip out"))
  expect tab.texts(step("red")) == ["Brew second round"]
  tab.click(in_row("Red pot", "New leaves"))
  expect tab.texts(step("red")) == ["Brew first round"]
}

test "a pot's meter fills toward the boil, and empties as the tea cools" {
  tab = host_until_tea_is_ready()
  tab.click(step("green"))
  wait_until(tab, "16:43")
  for (color, width) in [("green", "width: 30%"), ("blue", "width: 88%")] {
    expect (tab.attribute(css("#pot-{color} .meter"), "style") else "").contains(width)
  }
}

test "a later round's card and meter go by its own time to boil, and the meter stops at full" {
  tab = host_until_tea_is_ready()
  tab.click(in_row("Red pot", "Tip out"))
  tab.click(step("red"))
  for (at, progress, percent) in [
    ("16:46", "boils in 2 min", 75),
    ("16:48", "has boiled, and stews in 8 min", 100),
    ("16:50", "has boiled, and stews in 6 min", 100),
  ] {
    wait_until(tab, at)
    expect condition_of(tab, "red") == "The second round {progress}."
    expect (tab.attribute(css("#pot-red .meter"), "style") else "").contains("width: {percent}%")
  }
}

test "a right click takes no step, and a screen reader's click takes one" {
  tab = host("A quiet Tuesday")
  tab.right_click(step("blue"))
  tab.fire_event(step("red"), "click", detail: "0")
  expect tab.texts(css(".step")) == ["Brew first round", "Brewing…", "Brew first round"]
}
