// The news on the page: what it says, how long it shows, and that it ends with its afternoon. What
// counts as news is tested in rules/news.tests, and the order of turns in rules/news_queue.tests.
import random
import test_tabs { BrowserTab, becomes_true, css, wait }
import ./rules/afternoon { Afternoon }
import ./rules/diary { Hosted }
import ./rules/positions {
  before_two_give_up, follow_advice, hosted_by_advice, pass_until, seated_tuesday,
}
import ./steps {
  host, host_until_tea_is_ready, latest_news, open_on, pour_from, seat, step, time, wait_until,
}

with test_tabs

const glance = 250ms
const awa_has_left = "Awa couldn't wait for a first round, and has left."

// The news at each glance at the screen.
fn watch(tab: BrowserTab, length: Duration) -> List<Text> {
  var seen = List<Text>()
  for i in 0..=length / glance {
    if i > 0 { wait(glance) }
    seen.push(tab.texts(css(".piece")).join(" "))
  }

  seen
}

// Only the time between two glances that both saw these words is counted.
fn time_shown(seen: [Text], words: Str) -> Duration {
  var total = 0s
  for i in 1..seen.size {
    if seen[i - 1].contains(words) and seen[i].contains(words) { total += glance }
  }

  total
}

// Nobody has been seated, so Awa has just given up, at 16:54.
fn as_awa_gives_up() -> BrowserTab {
  tab = open_on(hosted_by_advice(:tuesday, 23, 0))
  wait(2s)
  expect time(tab) == "16:54" and latest_news(tab) == awa_has_left
  tab
}

// The first hour of a random day, by three of the aunt's moves in five minutes. Seats are kept for
// the next three to come, and the tray is emptied, so that serving anyone is refused.
fn after_an_hour(seed: Int) -> Hosted {
  var hosted = Hosted(:any_day, seed)
  for minute in 0..60 {
    follow_advice(edit hosted, 1, if minute % 5 < 3 { 1 } else { 0 })
  }

  for i, next in hosted.afternoon.to_come()[..3] { hosted.make(:plan(:keep_seat(next.who, 2 * i))) }
  for glass in 0..4 {
    if hosted.afternoon.tea_set.glasses[glass].tea() is not none {
      hosted.make(:chore(:rinse(glass)))
    }
  }

  hosted
}

fn who_will_give_up(afternoon: Afternoon, minutes: Int) -> List<Neighbor> {
  var later = afternoon
  for _ in 0..minutes { later.pass_minute() }
  later.gathering.guests
    .filter(guest => not guest.is_here() and guest.drunk.size < 3)
    .map(guest => guest.who)
    .filter(who => afternoon.gathering.guest(who)?.is_here() else true)
}

fn expect_a_start_with_no_news(tab: BrowserTab) {
  expect time(tab) == "16:30"
  always(() => tab.count(css(".piece")) == 0, () => wait(10s))
}

// What the news says.

test "a guest leaving, a friendship and cold tea are each announced once, as they happen" {
  tab = host_until_tea_is_ready()
  wait_until(tab, "16:57")
  expect tab.count(css(".piece")) == 0
  wait_until(tab, "16:59")
  expect tab.texts(css(".piece")) == ["Fatou couldn't wait for a first round, and has left. ×"]
  wait_until(tab, "17:01")
  expect tab.texts(css(".piece")) == ["Awa and Ousmane have made friends over the sea. ×"]
  wait_until(tab, "17:05")
  expect tab.texts(css(".piece")) == ["Some tea has gone cold. ×"]
}

test "a guest who leaves halfway is said to have missed their next round" {
  tab = host_until_tea_is_ready()
  seat(tab, "Fatou", 8)
  pour_from(tab, "blue")
  tab.click("Serve Fatou")

  // She came at 16:36 with 22 minutes to spare, sipped for 5, and earned 10.
  wait_until(tab, "17:13")
  expect latest_news(tab) == "Fatou couldn't wait for a second round, and has left."
}

test "guests who come for their seats in the same minute share one piece of news" {
  expect words_for_kept_seats([:fatou, :ibou], [:pape])
    == "Fatou and Ibou are in the seats you kept. Pape's seat was taken, so Pape is at the gate."
  expect words_for_kept_seats([], [:fatou, :ibou])
    == "Fatou and Ibou are at the gate, as their seats were taken."
}

// Each guest who gives up is named for two seconds, whatever else there is to tell.

test "a guest who gives up as a kept seat is taken is named, and so is the next to go" {
  var hosted = seated_tuesday()
  hosted.make(:plan(:keep_seat(:ibou, 4)))
  pass_until(edit hosted, 16, 34)
  hosted.make(:seat(:awa, 7))
  pass_until(edit hosted, 16, 55)

  seen = watch(open_on(hosted, width: 390, height: 664), 12s)
  expect time_shown(seen, "Ibou is in the seat you kept.") >= 2s
  expect time_shown(seen, "Awa couldn't wait for a first round, and has left.") >= 2s
  expect time_shown(seen, "Fatou couldn't wait for a first round, and has left.") >= 2s
}

test "two guests who give up together are both named" {
  seen = watch(open_on(before_two_give_up(), width: 360, height: 640), 8s)
  for name in ["Awa", "Fatou"] { expect time_shown(seen, "{name} couldn't wait") >= 2s }
}

test "three refusals each show at once, and don't wipe out a leaving" {
  (width, height) = each((1280, 800), (390, 664))
  tab = open_on(hosted_by_advice(:tuesday, 20, 0), width: width, height: height)
  tab.click(step("blue"))
  wait(8s)
  expect time(tab) == "16:54"
  for _ in 0..3 {
    tab.click(step("blue"))
    expect latest_news(tab) == "That pot hasn't boiled yet."
    wait(200ms)
  }

  expect time_shown(watch(tab, 7s), "Awa couldn't wait") >= 2s
}

test "closing one guest's news brings up the next one's" {
  tab = open_on(before_two_give_up())
  tab.resize(360, 640)
  wait(2100ms)
  for name in ["Awa", "Fatou"] {
    expect tab.texts(css(".piece")) == ["{name} couldn't wait for a first round, and has left. ×"]
    tab.click("Dismiss")
  }

  expect latest_news(tab) == ""
}

test "closing a refusal brings back the leaving that it interrupted" {
  tab = open_on(hosted_by_advice(:tuesday, 20, 0), width: 390, height: 664)
  tab.click(step("blue"))
  wait(8s)
  expect time(tab) == "16:54"
  tab.click(step("blue"))
  expect tab.texts(css(".piece span")) == ["That pot hasn't boiled yet."]
  tab.click("Dismiss")
  expect tab.texts(css(".piece span")) == [awa_has_left]
}

test "no news shows over the pause or the list, and its time runs on behind them" {
  (key, way_back) = each(("p", "Carry on"), ("g", "Close the list"))
  (away, news) = each((1s, awa_has_left), (6s, ""))
  tab = as_awa_gives_up()
  tab.press(key)
  always(() => latest_news(tab) == "", () => wait(away))
  tab.click(way_back)
  expect latest_news(tab) == news
}

test "resting the pointer on a piece of news doesn't hold it" {
  tab = as_awa_gives_up()
  tab.hover("Dismiss")
  wait(4900ms)
  expect latest_news(tab) == awa_has_left
  wait(200ms)
  expect latest_news(tab) == ""
}

test "on random days, amid other news and refusals, everyone who gives up is named for two seconds" {
  set_time_limit(3m)
  seed = each(0..6)
  var rng = random.new(seed), seen = List<Text>()
  hosted = after_an_hour(seed)
  tab = open_on(hosted)
  (width, height) = [(360, 640), (844, 390), (1280, 800)][seed % 3]
  tab.resize(width, height)
  for target in ["Pause and help", "Brisk", "Carry on"] { tab.click(target) }

  // At this pace, 40 minutes take 52 seconds.
  var watched = 0s
  while watched < 52s {
    if tab.texts(css(".bench .name")).first() is some(name) {
      for _ in 0..rng.below(4) {
        tab.click("Serve {name}")
        expect latest_news(tab).starts_with("{name} is due")
          or latest_news(tab) == "They've had their three glasses."
      }
    }

    // No time passes between two spells of watching, so an empty glance keeps them apart.
    spell = (1 + rng.below(30)) * glance
    seen += watch(tab, spell) + [""]
    watched += spell
  }

  seen += watch(tab, 20s)
  leavers = who_will_give_up(hosted.afternoon, 40)
  expect not leavers.is_empty()
  expect leavers.filter(who => time_shown(seen, "{who.label} couldn't wait") < 2s) == []
}

// The news tells only of the afternoon that's being hosted.

test "a Tuesday that follows an abandoned one doesn't say that Awa has left" {
  tab = host("A quiet Tuesday")
  wait_until(tab, "16:54")
  expect latest_news(tab).starts_with("Awa couldn't wait")
  for target in ["Pause and help", "Abandon this afternoon", "A quiet Tuesday"] {
    tab.click(target)
  }

  expect_a_start_with_no_news(tab)
}

test "a Tuesday that's hosted again doesn't say that Lamine has left" {
  tab = host("A quiet Tuesday")
  for target in ["Pause and help", "Brisk", "Carry on"] { tab.click(target) }
  wait_until(tab, "17:44")
  expect latest_news(tab).starts_with("Lamine couldn't wait")
  expect becomes_true(3s, () => tab.is_visible("Host it again"))
  wait(1500ms)
  tab.click("Host it again")
  expect_a_start_with_no_news(tab)
}

test "a refusal doesn't follow the host to a new afternoon, nor does the news that waits behind it" {
  tab = open_on(before_two_give_up())
  tab.resize(360, 640)
  wait(2100ms)
  tab.click("Serve Ousmane")
  expect latest_news(tab).starts_with("Ousmane is due")
  for target in ["Pause and help", "Abandon this afternoon", "A quiet Tuesday"] {
    tab.click(target)
  }

  expect_a_start_with_no_news(tab)
}
