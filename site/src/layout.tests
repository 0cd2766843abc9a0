// Where things fall on the screen, which only Chromium can say.
import test_tabs { css }
import ./steps { hosted_by_advice, open_on }

with test_tabs

test "with four at the gate on a laptop, their tags are as large as a seated guest's" {
  tab = open_on(hosted_by_advice(:sunday, 15, 0))
  tab.click("Seat Lamine")
  at_gate = tab.bounding_box(css("[data-guest=Lamine] .name"))
  tab.click("Seat 1")
  seated = tab.bounding_box(css("[data-guest=Lamine] .name"))
  expect (at_gate.height - seated.height).abs() < 0.5 and (at_gate.width - seated.width).abs() < 0.5
}
