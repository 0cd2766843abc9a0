// README.md's example, step by step, with each time, name and number that it gives.
import test_tabs { becomes_true, css, in_row, open_tab, wait }
import ./steps { condition_of, patience, time }

with test_tabs

test "README.md's first glass goes as it's shown, for a quick reader and a slow one" {
  set_time_limit(2m)
  reading = each(300ms, 4s)
  tab = open_tab("/")
  expect tab.has_text("A quiet Tuesday", "Start here")
  tab.click("A quiet Tuesday")
  expect time(tab) == "16:30"
  expect tab.texts(css(".gateway :is(.name, .patience)")) == ["Ousmane", "34 min", "Awa", "24 min"]

  wait(reading)
  tab.click("Seat Ousmane")
  expect tab.texts(css(".forecast .topics")) == List.filled(8, "no talk")
  wait(reading)
  tab.click("Seat 1")

  wait(reading)
  tab.click("Seat Awa")
  expect tab.name_of(css(".sociable")) == "Seat 2"
  expect tab.name_of(css(".sociable .topic")) == "the sea"
  wait(reading)
  tab.click("Seat 2")

  wait(reading)
  tab.click(in_row("Blue pot", "Brew first round"))
  expect condition_of(tab, "blue") == "The first round boils in 10 min."

  expect becomes_true(20s, () => tab.is_visible("Sweeten"))
  expect tab.texts(css(".gateway .name")) == ["Fatou"]
  wait(reading)
  tab.click("Sweeten")
  expect condition_of(tab, "blue") == "3 glasses of first round, hot for 25 min."

  wait(reading)
  tab.hover("Hold to pour")
  tab.pointer_down()
  expect becomes_true(2s, () => tab.texts(css(".close-up")) == ["thick foam"])
  tab.pointer_up()
  expect tab.texts(css("#glass-0"))[0].starts_with("First round thick foam")
  expect condition_of(tab, "blue").starts_with("2 glasses")
  expect tab.texts(css("[data-guest]:has(.ready) .name")) == ["Ousmane", "Awa"]

  wait(reading)
  before = patience(tab, "Awa").cut(' ').0.to_int() else panic("a tag begins with its minutes")
  tab.click("Serve Awa")
  expect tab.texts(css("#glass-0")) == ["With a guest"] and tab.count(css("#rounds-awa .had")) == 1
  expect patience(tab, "Awa") == "{before + 20} min"
}
