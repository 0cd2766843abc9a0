import test_tabs { css, wait }
import ../steps {
  host, host_tuesday, host_until_tea_is_ready, latest_news, patience, pour_from, seat, time,
  wait_until,
}

with test_tabs

test "each seat's forecast comes true, and a taken seat isn't offered to a newcomer" {
  tab = host("A quiet Tuesday")
  expect tab.texts(css(".gateway .name")) == ["Ousmane", "Awa"]
  seat(tab, "Ousmane", 4)
  tab.click("Seat Awa")
  expect tab.texts(css(".forecast b"))
    == ["24 min", "24 min", "48 min", "24 min", "24 min", "24 min", "24 min"]
  expect tab.name_of(css(".forecast .topic")) == "the sea"
  tab.click("Serve Ousmane")
  expect latest_news(tab).starts_with("That seat is taken.")
  tab.click("Seat 3")
  expect patience(tab, "Awa") == "48 min" and patience(tab, "Ousmane") == "68 min"
  expect tab.name_of(css("[data-seat='3'] .conversation .topic")) == "the sea"
  expect tab.is_focused("Move Awa")
}

test "a guest who's left at the gate goes when their tag said they would" {
  tab = host("A quiet Tuesday")
  expect time(tab) == "16:30" and patience(tab, "Awa") == "24 min"
  wait_until(tab, "16:53")
  expect patience(tab, "Awa") == "1 min"
  expect tab.texts(css(".restless .name")) == ["Awa", "Fatou"]
  wait_until(tab, "16:54")
  expect tab.texts(css(".gateway .name")) == ["Ousmane", "Fatou"]
}

test "the clock stands still while a seat is being chosen" {
  tab = host("A quiet Tuesday")
  tab.click("Seat Awa")
  wait(1m)
  expect time(tab) == "16:30" and tab.count(css(".seat-choice")) == 8
  if each(true, false) { tab.press("escape") } else { tab.click("Seat Awa") }
  wait(5s)
  expect time(tab) == "16:32" and tab.count(css(".seat-choice")) == 0
}

test "moving a guest to a taken seat swaps the two" {
  tab = host("A quiet Tuesday")
  seat(tab, "Ousmane", 1)
  seat(tab, "Awa", 7)
  tab.click("Move Awa")
  tab.click("Seat 1")
  expect tab.texts(css(".bench .name")) == ["Awa", "Ousmane"]
}

test "the ring closes over half an hour of talk, and the friendship is counted" {
  tab = host_tuesday()
  wait_until(tab, "16:59")
  expect tab.attribute(css(".progress"), "stroke-dasharray") == "29 30"
  expect tab.texts(css(".to-come, .tally li"))
    == ["2 to come: Binta in 15 min", "0 of 6 had all three", "0 friendships"]
  wait_until(tab, "17:00")
  expect tab.name_of(css(".heart")) == "Awa and Ousmane are friends"
  expect tab.is_visible("1 friendship")
}

test "what's overheard comes from a pair who are talking, and is about their topic" {
  tab = host("A quiet Tuesday")
  seat(tab, "Ousmane", 6)
  expect tab.count(css(".remark")) == 0
  seat(tab, "Awa", 7)
  expect tab.texts(css("[data-seat='6'] .remark")) == ["The wind will turn by Thursday."]
}

test "resting on a name tag says who the guest is" {
  tab = host("A quiet Tuesday")
  tab.hover("Seat Awa")
  wait(1s)
  expect tab.is_visible("Awa sells fish, and loves the sea and cooking.")
}

test "a name tag has the guest's two topics, and a gauge that's full at fifty minutes" {
  tab = host_tuesday()
  for (name, topics, percent) in [
    ("Awa", ["the sea", "cooking"], 96),
    ("Ousmane", ["politics", "the sea"], 100),
  ] {
    tag = "[data-guest={name}] .tag"
    for i, topic in topics {
      expect tab.name_of(css("{tag} .topic:nth-child({i + 1})")) == topic
    }

    expect (tab.attribute(css("{tag} .gauge"), "style") else "").contains("width: {percent}%")
  }
}

test "a newcomer can be picked up by their figure, and stands until they're seated" {
  tab = host("A quiet Tuesday")
  standing = css("[data-guest]:has([transform='translate(0 -22)']) .name")
  expect tab.texts(standing) == ["Ousmane", "Awa"]
  tab.click(css("[data-guest=Awa] .handle"))
  tab.click("Seat 3")
  expect tab.texts(standing) == ["Ousmane"]
}

test "two conversations take turns to be overheard" {
  tab = host("Wrestling Sunday")
  seat(tab, "Lamine", 1)
  seat(tab, "Ndèye", 2)
  wait_until(tab, "15:45")
  seat(tab, "Coumba", 5)
  seat(tab, "Modou", 6)
  overheard = css(".seat:has(.remark) .name")
  expect tab.texts(overheard) == ["Lamine"]
  wait_until(tab, "15:48")
  expect tab.texts(overheard) == ["Coumba"]
}

test "the sun sinks toward 19:00, and the clock has a pause sign while it's stopped" {
  tab = host("Wrestling Sunday")
  expect tab.is_visible("sunset at 19:00")
  expect tab.attribute(css(".sun"), "transform") == "translate(150 84)"
  wait_until(tab, "16:05")
  expect (tab.attribute(css(".sun"), "transform") else "").starts_with("translate(160")
  pause_sign = tab.attribute(css("[aria-label='Pause and help'] path"), "d")
  expect tab.attribute(css("header p path"), "d") != pause_sign
  tab.click("Seat Pape")
  expect tab.attribute(css("header p path"), "d") == pause_sign
}

test "a guest who's short of time isn't restless while they sip" {
  tab = host_until_tea_is_ready()
  wait_until(tab, "16:56")
  seat(tab, "Fatou", 8)
  pour_from(tab, "blue", held: 350ms)
  tab.click("Serve Fatou")
  expect patience(tab, "Fatou") == "6 min" and tab.count(css(".restless")) == 0
  wait_until(tab, "17:01")
  expect tab.texts(css(".restless .name")) == ["Fatou"]
}

test "two guests who are talking turn to each other" {
  tab = host_tuesday()
  for (name, turn) in [("Ousmane", 3), ("Awa", -3)] {
    expect tab.is_visible(css("[data-guest={name}] .head [transform='translate({turn} 0)']"))
  }
}
