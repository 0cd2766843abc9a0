// Where things fall on the screen, which only Chromium can say.
import test_tabs { BoundingBox, BrowserTab, css, role, wait }
import ./rules/days { Day }
import ./rules/diary { Hosted }
import ./rules/positions {
  before_two_give_up, hosted_by_advice, with_a_full_tray, with_full_benches, with_glasses_of,
  with_seats_kept, with_six_at_the_gate, with_three_stewed_glasses,
}
import ./steps { condition_of, latest_news, listed, open_list, open_on, seat, step, tray }

with test_tabs

test "with four at the gate on a laptop, their tags are as large as a seated guest's" {
  tab = open_on(hosted_by_advice(:sunday, 15, 0))
  tab.click("Seat Lamine")
  at_gate = tab.bounding_box(css("[data-guest=Lamine] .name"))
  tab.click("Seat 1")
  seated = tab.bounding_box(css("[data-guest=Lamine] .name"))
  expect (at_gate.height - seated.height).abs() < 0.5 and (at_gate.width - seated.width).abs() < 0.5
}

fn boxes(tab: BrowserTab, selector: Str) -> List<BoundingBox> {
  if tab.is_visible(css(selector)) { tab.bounding_boxes(css(selector)) } else { [] }
}

fn is_within(inner: BoundingBox, outer: BoundingBox) -> Bool {
  outer.x <= inner.x
    and inner.x + inner.width <= outer.x + outer.width
    and outer.y <= inner.y
    and inner.y + inner.height <= outer.y + outer.height
}

fn are_apart(boxes: [BoundingBox]) -> Bool {
  boxes.all(box => boxes.count(other => other.overlaps(box)) == 1)
}

test "however many are at the gate, each tag is at full size, and clear of all the others" {
  // Nobody is seated, and with no word sent, no day has more than four at the gate.
  (minutes, crowd) = each((22, 1), (0, 2), (5, 3), (15, 4))
  (width, height) = each((1280, 800), (1366, 650))
  tab = open_on(hosted_by_advice(:sunday, minutes, 0), width: width, height: height)
  at_gate = boxes(tab, ".gateway .tag")
  expect at_gate.size == crowd and are_apart(at_gate + boxes(tab, ".bench"))

  seat(tab, tab.texts(css(".name"))[0], 1)
  seated = tab.bounding_box(css(".bench .tag"))
  expect at_gate.all(tag => (tag.width - seated.width).abs() < 0.5)
  expect at_gate.all(tag => (tag.height - seated.height).abs() < 0.5)
}

const phones = [(360, 640), (390, 664), (844, 390)]

// What the host has to see at once.
const essentials = """
  [role=timer], .to-come, .tally li, [aria-label='Pause and help'], .tag, .rounds, .kept,
  .glass, .condition, .pot button, .hint p
  """

fn expect_on_screen(tab: BrowserTab, selector: Str, width: Int, height: Int) {
  for box in tab.bounding_boxes(css(selector)) {
    expect 0.0 <= box.x and box.x + box.width <= F64(width)
    expect 0.0 <= box.y and box.y + box.height <= F64(height)
  }
}

fn expect_news_clear_of(tab: BrowserTab, selector: Str) {
  under = tab.bounding_boxes(css(":is({selector}):not(.piece *)"))
  for news in boxes(tab, ".piece") { expect under.filter(box => box.overlaps(news)) == [] }
}

fn expect_news_covers_nothing(tab: BrowserTab) {
  expect tab.is_visible(css(".piece"))
  expect_news_clear_of(tab, "{essentials}, .game button")
}

test "on a phone, full benches and a guest at the gate show along with the pots and the news" {
  (width, height) = each(phones)
  tab = open_on(with_full_benches(), width: width, height: height)
  for target in ["Seat Yacine", "Serve Pape", "Seat Yacine"] { tab.click(target) }
  expect tab.count(css(".bench .tag")) == 8 and tab.count(css(".rounds")) == 8
  expect_on_screen(tab, "{essentials}, .piece", width, height)
  expect_news_covers_nothing(tab)
}

test "on a phone, four guests at the gate show along with the pots and the news" {
  (width, height) = each(phones)
  tab = open_on(hosted_by_advice(:sunday, 15, 0), width: width, height: height)
  for color in ["blue", "red", "green"] { tab.click(step(color)) }
  expect tab.texts(css(".name")) == ["Lamine", "Ndèye", "Coumba", "Modou"]
  expect tab.texts(css(".patience")) == ["7 min", "3 min", "4 min", "18 min"]
  expect_on_screen(tab, "{essentials}, .piece", width, height)
  expect_news_covers_nothing(tab)
}

test "two guests who give up together can each be read of in full, and their news covers nothing" {
  set_time_limit(2m)
  (width, height) = each((360, 640), (1280, 800))
  tab = open_on(before_two_give_up(), width: width, height: height)
  for name in ["Awa", "Fatou"] {
    wait(2500ms)
    words = css(".piece span", text: "{name} couldn't wait for a first round, and has left.")
    expect is_within(tab.bounding_box(words), tab.bounding_box(css(".piece.foremost")))
    expect_all_in_view(tab, width, height)
  }
}

test "six at the gate show at full size along with all the rest, and each can be picked up" {
  set_time_limit(2m)
  (width, height) = each(phones[..] + [(1280, 800), (390, 800)])
  tab = open_on(with_seats_kept(with_six_at_the_gate()), width: width, height: height)
  for color in ["blue", "red", "green"] { tab.click(step(color)) }
  names = ["Lamine", "Ndèye", "Coumba", "Pape", "Modou", "Aïda"]
  expect tab.texts(css(".gateway .name")) == names.map(name => "{name}")
  expect tab.texts(css(".patience")) == [5, 1, 2, 17, 16, 14].map(minutes => "{minutes} min")
  expect tab.texts(css(".to-come")) == ["9 to come: Moussa in 23 min"]
  expect_news_covers_nothing(tab)
  expect_all_in_view(tab, width, height)
  six = boxes(tab, ".tag")
  expect are_apart(six + boxes(tab, ".bench, .game > header"))
  for name in names {
    tab.click("Seat {name}")
    expect tab.texts(css(".picked .name")) == [name]
  }

  // That leaves five.
  tab.click("Seat 4")
  expect_all_in_view(tab, width, height)
  expect are_apart(boxes(tab, ".tag"))
  seated = tab.bounding_box(css(".bench .tag"))
  expect six.all(
    tag => (tag.width - seated.width).abs() < 0.5 and (tag.height - seated.height).abs() < 0.5
  )
}

// The longest of all the news, and then two more, since a laptop shows three at once.
fn make_news(tab: BrowserTab) {
  for name in ["Pape", "Aïda"] { tab.click("Serve {name}") }
  for target in ["Seat Yacine", "Serve Pape"] { tab.click(target) }
  expect latest_news(tab).starts_with("That seat is taken.")
}

fn expect_all_in_view(tab: BrowserTab, width: Int, height: Int) {
  parts = "{essentials}, .close-up, .ways-to-empty button"
  expect_on_screen(tab, "{parts}, .seat-choice, .piece", width, height)
  expect not tab.overflows_horizontally(css("html, .tag, .condition, .pot button"))
  if tab.is_visible(css(".piece")) { expect_news_covers_nothing(tab) }

  // On a laptop, a pour's close-up stands in front of its own pot's words.
  own_words = ".pot:has(.close-up) .condition"
  expect are_apart(boxes(tab, if width >= 1280 { ":is({parts}):not({own_words})" } else { parts }))
}

test "news, a choice and a pour all leave everything in view" {
  set_time_limit(2m)
  (width, height) = each(phones[..] + [(1280, 800), (390, 800), (820, 1100)])
  tab = open_on(with_full_benches(), width: width, height: height)
  make_news(tab)
  expect_all_in_view(tab, width, height)
  for target in ["Move Ndèye", "Glass 1", step("blue"), step("red")] {
    tab.click(target)
    expect tab.is_visible(css(".seat-choice, .ways-to-empty, .close-up"))
    expect_all_in_view(tab, width, height)
    if tab.is_visible("Stop in the gold") { wait(2s) }
  }
}

const five_sizes = phones[..] + [(390, 800), (1280, 800)]

test "both ways to empty a glass show in full, cover no words, and move nothing, advice or none" {
  set_time_limit(2m)
  (width, height) = each(five_sizes)
  tab = open_on(with_a_full_tray(), width: width, height: height)
  for (number, way) in [(1, "Pour back"), (2, "Pour away"), (4, "Pour back")] {
    if number == 2 {
      for target in ["Pause and help", "Your aunt's advice", "Carry on"] { tab.click(target) }
    }

    places = boxes(tab, ".bench, .glass, .pot")
    tab.click("Glass {number}")
    expect boxes(tab, ".bench, .glass, .pot") == places
    expect_all_in_view(tab, width, height)
    expect are_apart(boxes(tab, ".ways-to-empty button, .hint, .pot, .courtyard"))
    expect not tab.overflows_horizontally(css(".ways-to-empty button"))
    tab.double_click(way)
    expect tray(tab)[number - 1] == "Rinsing…" and tab.count(css(".picked, .close-up")) == 0
  }

  expect tray(tab) == ["Rinsing…", "Rinsing…", "First round", "Rinsing…"]
  expect condition_of(tab, "blue").starts_with("1 glass of first round")
  expect condition_of(tab, "red").starts_with("3 glasses of first round")
}

test "a stewed glass's words show in full in no more room, and the word goes back with the tea" {
  set_time_limit(2m)
  (width, height) = each(five_sizes)

  // The second round has the longest name.
  (hosted, pot) = each((with_three_stewed_glasses(), "red"), (with_glasses_of(:second, 8), "blue"))
  tab = open_on(hosted, width: width, height: height)
  tab.click("Glass 2")
  expect_all_in_view(tab, width, height)
  expect not tab.overflows_horizontally(css(".caption :is(b, small, .stewed)"))
  mat = tab.bounding_box(css(".mat"))
  expect boxes(tab, ".caption :is(b, small, .stewed)").all(words => is_within(words, mat))
  for words in [".caption small", ".stewed"] {
    expect are_apart(boxes(tab, "{words}, .caption b, .ways-to-empty button, .hint, .pot"))
  }

  expect tab.count(css(".stewed")) == 3
  heights = boxes(tab, ".glass").map(glass => glass.height)
  expect heights.min() == heights.max()
  tab.click("Pour back")
  expect tab.texts(css("#glass-1")) == ["Rinsing…"] and tab.count(css(".stewed")) == 2
  expect condition_of(tab, pot).starts_with("1 glass of stewed")
  expect_all_in_view(tab, width, height)
}

test "on a phone, everything stays in view and can be read, all afternoon" {
  set_time_limit(3m)
  (day, moves_a_minute) = each((Day.friday, 1), (Day.sunday, 2))
  tab = open_on(hosted_by_advice(day, each(22, 43, 88, 140), moves_a_minute), width: 360)
  for (width, height) in phones {
    tab.resize(width, height)
    expect_all_in_view(tab, width, height)

    // A line of 12-pixel text is 14.4 pixels high.
    expect boxes(tab, ".name, .patience").all(line => line.height >= 14.0)
  }
}

test "a kept seat's mark can be read with someone in it, and while another seat is chosen" {
  set_time_limit(2m)
  (width, height) = each(phones[..] + [(1280, 800)])
  tab = open_on(with_seats_kept(with_full_benches()), width: width, height: height)
  make_news(tab)
  expect_all_in_view(tab, width, height)
  marks = boxes(tab, ".kept")
  expect marks.size == 6 and marks.all(mark => mark.height >= 14.0)

  open_list(tab)
  tab.click("Seat 1 kept for Ousmane")
  expect_all_in_view(tab, width, height)
  expect are_apart(boxes(tab, ".kept, .tag, .forecast, .prompt button"))

  // The browser mustn't take this same Escape to close the list as well.
  tab.press("escape")
  wait(1s)
  expect listed(tab).size == 6
}

test "while a seat is chosen, each seat's wait shows along with its sitter's bubble" {
  set_time_limit(2m)
  (width, height) = each(five_sizes)
  tab = open_on(with_seats_kept(with_full_benches()), width: width, height: height)
  open_list(tab)
  tab.click(css("#keep-cheikh"))
  expect tab.texts(css(".forecast b"))
    == [32, 32, 48, 16, 32, 32, 48, 32].map(minutes => "{minutes} min")
  expect tab.texts(css(".rounds .wanted")) == ["3", "3", "3", "2", "2", "2", "1", "1"]
  expect_on_screen(tab, ".forecast, .rounds", width, height)
  expect are_apart(boxes(tab, ".forecast, .rounds, .kept, .tag"))
}

test "on a laptop, a pour's close-up has one scale and a tall picture, and keeps to the mat" {
  set_time_limit(2m)
  tab = open_on(with_seats_kept(with_full_benches()))
  color = each("red", "blue")
  tab.click(step(color))
  expect tab.texts(step(color)) == ["Stop in the gold"]
  expect tab.is_visible(css(".picture [stroke='#f5ad00']"))
  expect not tab.is_visible(css(".flat-scale"))
  (picture, close_up) = (tab.bounding_box(css(".picture")), tab.bounding_box(css(".close-up")))
  expect 200.0 <= picture.height <= close_up.height and picture.width >= 0.9 * close_up.width
  expect not boxes(tab, ".courtyard, .mat button").any(box => box.overlaps(close_up))
  expect_all_in_view(tab, 1280, 800)
}

test "the longest list scrolls, with its button and the reason for a refusal still in view" {
  set_time_limit(2m)
  (width, height) = each(phones[..] + [(1280, 800)])
  tab = open_on(with_seats_kept(Hosted(:sunday, 0)), width: width, height: height)
  for color in ["blue", "red", "green"] { tab.click(step(color)) }
  open_list(tab)
  expect_news_clear_of(tab, "dialog button")
  for name in ["Awa", "Ousmane"] { tab.click("Ask {name} to come later") }
  expect_on_screen(
    tab,
    "dialog, dialog header button, .nephew, .refusal, #keep-ousmane",
    width,
    height,
  )
  expect not tab.overflows_horizontally(css("html, dialog, .latecomers"))
}

// The list is either cards, which have no headings, or a table whose columns are under theirs.
fn expect_times_under_their_heading(tab: BrowserTab) {
  heading = boxes(tab, "thead th:nth-child(2)").first_where(box => box.height > 10.0) else return
  expect boxes(tab, ".time").all(time => heading.x <= time.x < heading.x + heading.width)
}

test "on a small phone that's held sideways, the list's times are under their heading" {
  tab = open_on(Hosted(:tuesday, 0), width: 640, height: 360)
  open_list(tab)
  expect tab.is_visible("Comes at")
  expect_times_under_their_heading(tab)
}

test "at any width, the list is cards, or its times are under their heading" {
  set_time_limit(2m)
  tab = open_on(Hosted(:tuesday, 0))
  open_list(tab)
  height = each(390, 600, 800)
  for width in 360..=800 by 20 {
    tab.resize(width, height)
    expect_times_under_their_heading(tab)
  }
}

test "news covers none of the controls of the pause or the closing picture" {
  set_time_limit(2m)
  (width, height) = each(phones[..] + [(1280, 800)])

  // Lamine gives up at 17:44, and the afternoon ends when Binta does, two minutes later.
  tab = open_on(hosted_by_advice(:tuesday, 73, 0), width: width, height: height)
  wait(2500ms)
  expect latest_news(tab).starts_with("Lamine couldn't wait")
  tab.click("Pause and help")
  expect_news_clear_of(tab, "dialog button, dialog label")
  tab.press("escape")
  wait(4s)
  expect_news_clear_of(tab, ".ending button")
}

fn expect_no_scrolling_in_the_pause(tab: BrowserTab, height: Int) {
  (help, last) = (tab.bounding_box(css("dialog")), tab.bounding_box("Abandon this afternoon"))
  expect last.y + last.height <= help.y + help.height <= F64(height)
}

test "on a phone, the help has a tab for each chapter, and none needs scrolling" {
  set_time_limit(2m)
  (width, height) = each(phones)
  tab = open_on(Hosted(:tuesday, 0), width: width, height: height)
  tab.click("Pause and help")
  for (chapter, first_step) in [
    ("The guests", "Seat"), ("The latecomers", "Open the list"), ("The tea", "Brew"),
  ] {
    tab.click(role(:tab, chapter))
    expect tab.texts(css(".chapter b"))[0] == first_step
    expect_no_scrolling_in_the_pause(tab, height)
  }
}

test "on a laptop, the longest day's name leaves the top bar room, and the help needs no scrolling" {
  tab = open_on(hosted_by_advice(:friday, 51, 1))
  expect are_apart(boxes(tab, ".game > header :is(h1, p, li, button)"))
  expect not tab.overflows_horizontally(css("html, .aside"))
  tab.press("p")
  expect_no_scrolling_in_the_pause(tab, 800)
}
