import test_tabs { BrowserTab, css, wait }
import ../rules/days { Day }
import ../rules/positions { hosted_by_advice }
import ../steps { host, open_on }

with test_tabs

const pirogue = "path[fill='#d8432f'][d^='M-26']"

fn expect_nobody_wears_the_pirogue(tab: BrowserTab) {
  heads = tab.bounding_boxes(css("#portrait .head"))
  boats = if tab.is_visible(css(pirogue)) { tab.bounding_boxes(css(pirogue)) } else { [] }
  expect not heads.any(head => boats.any(boat => head.overlaps(boat)))
}

test "the pirogue isn't on the head of Sunday's middle guest" {
  set_time_limit(2m)
  tab = host("Wrestling Sunday")
  expect tab.is_visible(css(pirogue))
  wait(7m)
  expect_nobody_wears_the_pirogue(tab)
}

test "every day's picture keeps the pirogue clear of the guests, whether they sit or stand" {
  (day, moves_a_minute) = (each(Day.all), each(0, 2))
  expect_nobody_wears_the_pirogue(open_on(hosted_by_advice(day, day.minutes, moves_a_minute)))
}
