// This folder tests where things fall on the screen, which only Chromium can say. These are the
// sizes and the measurements that its tests share.
import test_tabs { BoundingBox, BrowserTab, css, role }
import ../steps { latest_news }

pub const phones = [(360, 640), (390, 664), (844, 390)]
pub const laptop = (1280, 800)
pub const tall_phone = (390, 800)
pub const tablet = (820, 1100)

pub const four_sizes = phones[..] + [laptop]
pub const five_sizes = four_sizes[..] + [tall_phone]

// What the host has to see at once.
pub const essentials = """
  [role=timer], .to-come, .tally li, [aria-label='Pause and help'], .tag, .rounds, .kept,
  .glass, .condition, .pot button, .hint p
  """

pub fn boxes(tab: BrowserTab, selector: Str) -> List<BoundingBox> {
  if tab.is_visible(css(selector)) { tab.bounding_boxes(css(selector)) } else { [] }
}

pub fn is_within(inner: BoundingBox, outer: BoundingBox) -> Bool {
  outer.x <= inner.x
    and inner.x + inner.width <= outer.x + outer.width
    and outer.y <= inner.y
    and inner.y + inner.height <= outer.y + outer.height
}

pub fn are_apart(boxes: [BoundingBox]) -> Bool {
  boxes.all(box => boxes.count(other => other.overlaps(box)) == 1)
}

pub fn expect_on_screen(tab: BrowserTab, selector: Str, width: Int, height: Int) {
  for box in tab.bounding_boxes(css(selector)) {
    expect 0.0 <= box.x and box.x + box.width <= F64(width)
    expect 0.0 <= box.y and box.y + box.height <= F64(height)
  }
}

pub fn expect_news_clear_of(tab: BrowserTab, selector: Str) {
  under = tab.bounding_boxes(css(":is({selector}):not(.piece *)"))
  for news in boxes(tab, ".piece") { expect under.filter(box => box.overlaps(news)) == [] }
}

pub fn expect_news_covers_nothing(tab: BrowserTab) {
  expect tab.is_visible(css(".piece"))
  expect_news_clear_of(tab, "{essentials}, .game button")
}

pub fn expect_all_in_view(tab: BrowserTab, width: Int, height: Int) {
  parts = "{essentials}, .close-up, .ways-to-empty button"
  expect_on_screen(tab, "{parts}, .seat-choice, .piece", width, height)
  expect not tab.overflows_horizontally(css("html, .tag, .condition, .pot button"))
  if tab.is_visible(css(".piece")) { expect_news_covers_nothing(tab) }

  // On a laptop, a pour's close-up stands in front of its own pot's words.
  own_words = ".pot:has(.close-up) .condition"
  expect are_apart(boxes(tab, if width >= 1280 { ":is({parts}):not({own_words})" } else { parts }))
}

// With full benches, this brings up the longest of all the news and two more pieces, since a laptop
// shows three at once.
pub fn make_news(tab: BrowserTab) {
  for name in ["Pape", "Aïda"] { tab.click("Serve {name}") }
  for target in ["Seat Yacine", "Serve Pape"] { tab.click(target) }
  expect latest_news(tab).starts_with("That seat is taken.")
}
