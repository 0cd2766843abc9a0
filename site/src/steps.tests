// Steps on the page and questions about it, which the page tests share. Afternoons that are built
// without a page are in rules/positions.tests.
import json
import test_tabs { BrowserTab, css, open_blank_tab, open_tab, role, wait }
import ./rules/diary { Hosted }
import ./rules/neighbors { Neighbor }

pub fn host(day: Str, browser: Str = "tab") -> BrowserTab {
  tab = open_tab("/", browser: browser)
  tab.click(day)

  // Sound needs Chromium, where a test is much slower.
  tab.click("Turn the sound off")

  // From here on, every wait ends safely between two ticks of the clock.
  wait(300ms)
  tab
}

pub fn time(tab: BrowserTab) -> Text { tab.texts(role(:timer)).join("") }

pub fn wait_until(tab: BrowserTab, wanted: Str) {
  for _ in 0..1000 {
    if time(tab) == wanted { return }
    wait(500ms)
  }

  panic("the clock never showed {wanted}")
}

pub fn seat(tab: BrowserTab, name: Str, number: Int) {
  tab.click("Seat {name}")
  tab.click("Seat {number}")
}

pub fn patience(tab: BrowserTab, name: Str) -> Text {
  tab.texts(css("[data-guest={name}] .patience")).join("")
}

// The words of the newest piece of news that shows, without its close button.
pub fn latest_news(tab: BrowserTab) -> Text {
  (tab.texts(css(".piece")).first() else "").replace(" ×", "")
}

// A pot's main button.
pub fn step(color: Str) -> Text { css("#pot-{color} .step") }

pub fn condition_of(tab: BrowserTab, color: Str) -> Text {
  tab.texts(css("#pot-{color} .condition")).join("")
}

// Sweetens a pot, and waits until its button will take another press.
pub fn sweeten(tab: BrowserTab, color: Str) {
  tab.click(css("#pot-{color} .step", text: "Sweeten"))
  wait(300ms)
}

// The usual hold is long enough for thick foam.
pub fn pour_from(tab: BrowserTab, color: Str, held: Duration = 1150ms) {
  tab.hover(step(color))
  tab.pointer_down()
  wait(held)
  tab.pointer_up()
}

pub fn tray(tab: BrowserTab) -> List<Text> { tab.texts(css(".tray b")) }

pub fn seat_ousmane_and_awa(tab: BrowserTab) {
  seat(tab, "Ousmane", 1)
  seat(tab, "Awa", 2)
}

// It's 16:30 on Tuesday, with Ousmane in seat 1 and Awa in seat 2.
pub fn host_tuesday() -> BrowserTab {
  tab = host("A quiet Tuesday")
  seat_ousmane_and_awa(tab)
  tab
}

pub fn open_list(tab: BrowserTab) { tab.click(css(".to-come")) }

pub fn close_list(tab: BrowserTab) { tab.click("Close the list") }

// From the open list, to which this comes back.
pub fn keep_seat(tab: BrowserTab, who: Neighbor, number: Int) {
  tab.click(css("#keep-{who.name}"))
  tab.click("Seat {number}")
}

// The number of each seat that has a mark on it, with what that says.
pub fn kept_seats(tab: BrowserTab) -> List<Text> {
  [1, 2, 3, 4, 5, 6, 7, 8].filter_map(
    number => "{number} {try tab.texts(css("[data-seat='{number}'] .kept")).first()}"
  )
}

pub fn sitter(tab: BrowserTab, number: Int) -> Text {
  tab.texts(css("[data-seat='{number}'] :is(.name, .patience)")).join(" ")
}

// Each name in the open list, with its time.
pub fn listed(tab: BrowserTab) -> List<Text> {
  tab.texts(css(".guest-list :is(.who, .time)")).chunks(2).map(pair => pair.join(" "))
}

// It's 16:40 on Tuesday, Ousmane and Awa are side by side, and the blue and red pots each have a
// first round that was sweetened half a second ago.
pub fn host_until_tea_is_ready() -> BrowserTab {
  tab = host_tuesday()
  for color in ["blue", "red"] { tab.click(step(color)) }

  // This ends 50 ms into 16:40, which leaves that minute time for a pour.
  wait(19750ms)
  for color in ["blue", "red"] { tab.click(step(color)) }
  wait(500ms)
  tab
}

// Opens the page on this afternoon, as if it had been kept, with the sound off. A screen that's
// smaller than a laptop's is a touch screen.
pub fn open_on(hosted: Hosted, width: Int = 1280, height: Int = 800) -> BrowserTab {
  tab = open_blank_tab()
  tab.store(:local, "settings", `{"has_sound":false}`)
  tab.store(:local, "afternoon", json.encode(hosted.diary))
  tab.resize(width, height)
  if width < 1000 { tab.add_touch_screen() }
  tab.visit("/")
  if not hosted.afternoon.is_over() { tab.click("Carry on") }
  tab
}
