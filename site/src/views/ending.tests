import test_tabs { BrowserTab, css, wait }
import ../steps {
  host, host_until_tea_is_ready, latest_news, pour_from, seat, step, sweeten, time, tray,
  wait_until,
}

with test_tabs

fn serve(tab: BrowserTab, names: [Str]) {
  for name in names {
    pour_from(tab, "blue")
    tab.click("Serve {name}")
  }
}

fn brew_next_round(tab: BrowserTab) {
  tab.click(step("blue"))
  wait(12s)
  for number in 1..=4 { tab.click("Glass {number}") }
  wait(6s)
  sweeten(tab, "blue")
}

// Ousmane and Awa get all three. Fatou gets two, and sits beside Awa. Nobody else is seated.
fn host_three_guests() -> BrowserTab {
  tab = host_until_tea_is_ready()
  seat(tab, "Fatou", 3)
  for _ in 0..2 {
    serve(tab, ["Ousmane", "Awa", "Fatou"])
    brew_next_round(tab)
  }

  serve(tab, ["Ousmane", "Awa"])
  expect tab.is_visible("2 of 6 had all three")
  expect tab.count(css("#rounds-awa .had")) == 3 and tab.count(css("#rounds-fatou .had")) == 2
  tab.click("Serve Awa")
  expect latest_news(tab) == "They've had their three glasses."
  tab.click("Serve Fatou")
  expect latest_news(tab) == "Fatou is due a third round, and there's none on the tray."
  always(() => not tab.has_text(css("body"), "Awa couldn't wait"), () => wait(4m))
  tab
}

// The x at each end of a garland, whose path is "Mx y…x y".
fn ends_of(tab: BrowserTab, topic: Str) -> List<Text> {
  path = tab.attribute(css("[data-topic={topic}] .cord"), "d") else panic("a cord has a path")
  parts = path[1..].split(' ').list()
  ["translate({parts[0]} 462)", "translate({parts[parts.size - 2]} 462)"]
}

fn places_of(tab: BrowserTab, names: [Str]) -> List<Text> {
  names.filter_map(name => tab.attribute(css("[data-guest={name}]"), "transform"))
}

test "the ending shows who stayed for all three and who became friends" {
  set_time_limit(2m)
  tab = host_three_guests()
  expect tab.texts(css("h1")) == ["A good pot, and a few empty seats."]
  expect tab.name_of(css("#portrait"))
    == "A quiet Tuesday: 2 of 6 stayed for all three, and 2 friendships began."
  expect tab.texts(css("#stayed p")) == ["Ousmane, Awa."]
  expect tab.texts(css("#friends li")) == ["Awa and Ousmane", "Awa and Fatou"]
  expect tab.texts(css("#others p")) == ["Fatou (2), Ibou (0), Binta (0), Lamine (0)."]

  names = ["Ousmane", "Awa", "Fatou", "Ibou", "Binta", "Lamine"]
  expect names.map(name => tab.count(css("[data-guest={name}] .stayed"))) == [1, 1, 0, 0, 0, 0]
  expect names.map(name => tab.count(css("[data-guest={name}] > g > .tea"))) == [3, 3, 2, 0, 0, 0]
  expect Set.of(places_of(tab, names)).size == 6 and tab.count(css(".garland")) == 2
  expect ends_of(tab, "sea") == places_of(tab, ["Awa", "Ousmane"])
  expect ends_of(tab, "cooking") == places_of(tab, ["Awa", "Fatou"])

  tab.click("Host it again")
  expect time(tab) == "16:30" and tray(tab) == ["Clean", "Clean", "Clean", "Clean"]
  wait_until(tab, "16:31")
}

test "a host who does nothing still gets a picture, and can save it" {
  tab = host("A quiet Tuesday")
  wait(3m)
  expect tab.texts(css("#stayed p")) == ["Nobody."] and tab.has_text(css("#friends"), "Nobody.")
  tab.click("Save the picture")
  saved = tab.downloads()[0].text()
  expect saved.contains(`xmlns="http://www.w3.org/2000/svg"`) and saved.contains("0 of 6 stayed")
  tab.click("Choose another day")
  expect tab.is_visible("Three Glasses Each")
}

test "hosting it again begins the same day" {
  tab = host("Friday after prayers")
  wait(5m)
  tab.click("Host it again")
  expect tab.texts(css("h1")) == ["Friday after prayers"] and time(tab) == "16:00"
}

test verdict {
  29  => "Ndank ndank. Attaya takes practice."
  30  => "A good pot, and a few empty seats."
  69  => "A good pot, and a few empty seats."
  70  => "They'll be back tomorrow."
  99  => "They'll be back tomorrow."
  100 => "Three glasses each. That's teranga."
}

test "friendships without tea don't improve the verdict" {
  tab = host_until_tea_is_ready()
  seat(tab, "Fatou", 3)
  wait(3m)
  expect tab.texts(css("#friends li, #friends p")) == ["Awa and Ousmane", "Awa and Fatou"]
  expect tab.texts(css("h1")) == ["Ndank ndank. Attaya takes practice."]
}
