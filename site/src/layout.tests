// Where things fall on the screen, which only Chromium can say.
import test_tabs { BoundingBox, BrowserTab, css }
import ./steps { hosted_by_advice, open_on, seat }

with test_tabs

test "with four at the gate on a laptop, their tags are as large as a seated guest's" {
  tab = open_on(hosted_by_advice(:sunday, 15, 0))
  tab.click("Seat Lamine")
  at_gate = tab.bounding_box(css("[data-guest=Lamine] .name"))
  tab.click("Seat 1")
  seated = tab.bounding_box(css("[data-guest=Lamine] .name"))
  expect (at_gate.height - seated.height).abs() < 0.5 and (at_gate.width - seated.width).abs() < 0.5
}

fn boxes(tab: BrowserTab, selector: Str) -> List<BoundingBox> {
  if tab.count(css(selector)) == 0 { [] } else { tab.bounding_boxes(css(selector)) }
}

fn are_apart(boxes: [BoundingBox]) -> Bool {
  boxes.all(box => boxes.count(other => other.overlaps(box)) == 1)
}

test "however many are at the gate, each tag is at full size, and clear of all the others" {
  // Nobody is seated, and no day has more than four at the gate.
  (minutes, crowd) = each((22, 1), (0, 2), (5, 3), (15, 4))
  (width, height) = each((1280, 800), (1366, 650))
  tab = open_on(hosted_by_advice(:sunday, minutes, 0), width: width, height: height)
  at_gate = boxes(tab, ".gateway .tag")
  expect at_gate.size == crowd and are_apart(at_gate + boxes(tab, ".bench"))

  seat(tab, tab.texts(css(".name"))[0], 1)
  seated = tab.bounding_box(css(".bench .tag"))
  expect at_gate.all(tag => (tag.width - seated.width).abs() < 0.5)
  expect at_gate.all(tag => (tag.height - seated.height).abs() < 0.5)
}
