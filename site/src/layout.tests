// Where things fall on the screen, which only Chromium can say.
import test_tabs { BoundingBox, BrowserTab, css }
import ./steps { hosted_by_advice, open_on, seat, step }

with test_tabs

test "with four at the gate on a laptop, their tags are as large as a seated guest's" {
  tab = open_on(hosted_by_advice(:sunday, 15, 0))
  tab.click("Seat Lamine")
  at_gate = tab.bounding_box(css("[data-guest=Lamine] .name"))
  tab.click("Seat 1")
  seated = tab.bounding_box(css("[data-guest=Lamine] .name"))
  expect (at_gate.height - seated.height).abs() < 0.5 and (at_gate.width - seated.width).abs() < 0.5
}

fn boxes(tab: BrowserTab, selector: Str) -> List<BoundingBox> {
  if tab.count(css(selector)) == 0 { [] } else { tab.bounding_boxes(css(selector)) }
}

fn are_apart(boxes: [BoundingBox]) -> Bool {
  boxes.all(box => boxes.count(other => other.overlaps(box)) == 1)
}

test "however many are at the gate, each tag is at full size, and clear of all the others" {
  // Nobody is seated, and no day has more than four at the gate.
  (minutes, crowd) = each((22, 1), (0, 2), (5, 3), (15, 4))
  (width, height) = each((1280, 800), (1366, 650))
  tab = open_on(hosted_by_advice(:sunday, minutes, 0), width: width, height: height)
  at_gate = boxes(tab, ".gateway .tag")
  expect at_gate.size == crowd and are_apart(at_gate + boxes(tab, ".bench"))

  seat(tab, tab.texts(css(".name"))[0], 1)
  seated = tab.bounding_box(css(".bench .tag"))
  expect at_gate.all(tag => (tag.width - seated.width).abs() < 0.5)
  expect at_gate.all(tag => (tag.height - seated.height).abs() < 0.5)
}

const phones = [(360, 640), (390, 664), (844, 390)]

// What the host has to see at once.
const essentials = """
  [role=timer], [aria-label='Pause and help'], .tag, .rounds, .glass, .condition, .pot button, .hint p
  """

fn expect_on_screen(tab: BrowserTab, selector: Str, width: Int, height: Int) {
  for box in tab.bounding_boxes(css(selector)) {
    expect 0.0 <= box.x and box.x + box.width <= F64(width)
    expect 0.0 <= box.y and box.y + box.height <= F64(height)
  }
}

fn expect_news_covers_nothing(tab: BrowserTab) {
  under = boxes(tab, "{essentials}, .game button")
  for news in tab.bounding_boxes(css(".toast")) {
    expect under.filter(box => box.overlaps(news)) == []
  }
}

test "on a phone, full benches and a guest at the gate show along with the pots and the news" {
  (width, height) = each(phones)
  tab = open_on(hosted_by_advice(:sunday, 56, 1), width: width, height: height)
  for target in ["Seat Yacine", "Serve Pape", "Seat Yacine"] { tab.click(target) }
  expect tab.count(css(".bench .tag")) == 8 and tab.count(css(".rounds")) == 8
  expect_on_screen(tab, "{essentials}, .toast", width, height)
  expect_news_covers_nothing(tab)
}

test "on a phone, four guests at the gate show along with the pots and the news" {
  (width, height) = each(phones)
  tab = open_on(hosted_by_advice(:sunday, 15, 0), width: width, height: height)
  for color in ["blue", "red", "green"] { tab.click(step(color)) }
  expect tab.texts(css(".name")) == ["Lamine", "Ndèye", "Coumba", "Modou"]
  expect tab.texts(css(".patience")) == ["7 min", "3 min", "4 min", "18 min"]
  expect_on_screen(tab, "{essentials}, .toast", width, height)
  expect_news_covers_nothing(tab)
}
