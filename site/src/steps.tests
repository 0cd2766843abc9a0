// Steps and questions that the page tests share.
import json
import test_tabs { BrowserTab, css, open_blank_tab, open_tab, role, wait }
import ./rules/advice { advise }
import ./rules/days { Day }
import ./rules/diary { Hosted }
import ./rules/neighbors { Neighbor }
import ./rules/tea { Foam, Round }

pub fn host(day: Str, browser: Str = "tab") -> BrowserTab {
  tab = open_tab("/", browser: browser)
  tab.click(day)

  // Sound needs Chromium, where a test is much slower.
  tab.click("Turn the sound off")

  // From here on, every wait ends safely between two ticks of the clock.
  wait(300ms)
  tab
}

pub fn time(tab: BrowserTab) -> Text { tab.texts(role(:timer)).join("") }

pub fn wait_until(tab: BrowserTab, wanted: Str) {
  for _ in 0..1000 {
    if time(tab) == wanted { return }
    wait(500ms)
  }

  panic("the clock never showed {wanted}")
}

pub fn seat(tab: BrowserTab, name: Str, number: Int) {
  tab.click("Seat {name}")
  tab.click("Seat {number}")
}

pub fn patience(tab: BrowserTab, name: Str) -> Text {
  tab.texts(css("[data-guest={name}] .patience")).join("")
}

// The words of the newest piece of news that shows, without its close button.
pub fn latest_news(tab: BrowserTab) -> Text {
  (tab.texts(css(".piece")).first() else "").replace(" ×", "")
}

// A pot's main button.
pub fn step(color: Str) -> Text { css("#pot-{color} .step") }

pub fn condition_of(tab: BrowserTab, color: Str) -> Text {
  tab.texts(css("#pot-{color} .condition")).join("")
}

// Sweetens a pot, and waits until its button will take another press.
pub fn sweeten(tab: BrowserTab, color: Str) {
  tab.click(css("#pot-{color} .step", text: "Sweeten"))
  wait(300ms)
}

// The usual hold is long enough for thick foam.
pub fn pour_from(tab: BrowserTab, color: Str, held: Duration = 1150ms) {
  tab.hover(step(color))
  tab.pointer_down()
  wait(held)
  tab.pointer_up()
}

pub fn tray(tab: BrowserTab) -> List<Text> { tab.texts(css(".tray b")) }

// It's 16:30 on Tuesday, with Ousmane in seat 1 and Awa in seat 2.
pub fn host_tuesday() -> BrowserTab {
  tab = host("A quiet Tuesday")
  seat(tab, "Ousmane", 1)
  seat(tab, "Awa", 2)
  tab
}

pub fn open_list(tab: BrowserTab) { tab.click(css(".to-come")) }

pub fn close_list(tab: BrowserTab) { tab.click("Close the list") }

// From the open list, to which this comes back.
pub fn keep_seat(tab: BrowserTab, who: Neighbor, number: Int) {
  tab.click(css("#keep-{who.name}"))
  tab.click("Seat {number}")
}

// The number of each seat that has a mark on it, with what that says.
pub fn kept_seats(tab: BrowserTab) -> List<Text> {
  [1, 2, 3, 4, 5, 6, 7, 8].filter_map(
    number => "{number} {try tab.texts(css("[data-seat='{number}'] .kept")).first()}"
  )
}

pub fn sitter(tab: BrowserTab, number: Int) -> Text {
  tab.texts(css("[data-seat='{number}'] :is(.name, .patience)")).join(" ")
}

// Each name in the open list, with its time.
pub fn listed(tab: BrowserTab) -> List<Text> {
  tab.texts(css(".guest-list :is(.who, .time)")).chunks(2).map(pair => pair.join(" "))
}

// It's 16:40 on Tuesday, Ousmane and Awa are side by side, and the blue and red pots each have a
// first round that was sweetened half a second ago.
pub fn host_until_tea_is_ready() -> BrowserTab {
  tab = host_tuesday()
  for color in ["blue", "red"] { tab.click(step(color)) }

  // This ends 50 ms into 16:40, which leaves that minute time for a pour.
  wait(19750ms)
  for color in ["blue", "red"] { tab.click(step(color)) }
  wait(500ms)
  tab
}

// Hosts the first minutes of a day, with no page, by this many of the aunt's moves a minute.
pub fn hosted_by_advice(day: Day, minutes: Int, moves_a_minute: Int) -> Hosted {
  var hosted = Hosted(day, 0)
  for _ in 0..minutes {
    for _ in 0..moves_a_minute {
      if advise(hosted.afternoon) is some(move) { hosted.make(move) }
    }

    hosted.pass_minute()
  }

  hosted
}

// It's 16:57 on Tuesday, and Awa and Fatou will both give up at 16:58.
pub fn before_two_give_up() -> Hosted {
  var hosted = Hosted(:tuesday, 0)
  hosted.make(:seat(:ousmane, 0))
  hosted.make(:seat(:awa, 1))
  for minute in 30..57 {
    if minute == 38 { hosted.make(:seat(:awa, 7)) }
    hosted.pass_minute()
  }

  hosted
}

// On Sunday, the blue pot is left this long after this round boils, and is then poured dry into
// three glasses, with no foam, thin foam and thick.
pub fn with_glasses_of(round: Round, minutes_left_on: Int) -> Hosted {
  var hosted = Hosted(:sunday, 0)
  for brewed in Round.all[..round.number] {
    hosted.make(:chore(:brew(0)))
    for _ in 0..brewed.brew_minutes + minutes_left_on { hosted.pass_minute() }
    hosted.make(:chore(:sweeten(0)))
    if brewed != round { hosted.make(:chore(:tip_out(0))) }
  }

  for foam in Foam.all { hosted.make(:chore(:pour(0, foam))) }
  hosted
}

// Opens the page on this afternoon, as if it had been kept, with the sound off. A screen that's
// smaller than a laptop's is a touch screen.
pub fn open_on(hosted: Hosted, width: Int = 1280, height: Int = 800) -> BrowserTab {
  tab = open_blank_tab()
  tab.store(:local, "settings", `{"has_sound":false}`)
  tab.store(:local, "afternoon", json.encode(hosted.diary))
  tab.resize(width, height)
  if width < 1000 { tab.add_touch_screen() }
  tab.visit("/")
  if not hosted.afternoon.is_over() { tab.click("Carry on") }
  tab
}
