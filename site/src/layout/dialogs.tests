// The list of who's to come, and the pause.
import test_tabs { BrowserTab, css, role }
import ../rules/diary { Hosted }
import ../rules/positions { hosted_by_advice, with_seats_kept }
import ../steps { open_list, open_on, step }
import ./measuring { are_apart, boxes, expect_news_clear_of, expect_on_screen, four_sizes, phones }

with test_tabs

// The list is either cards, which have no headings, or a table whose columns are under theirs.
fn expect_times_under_their_heading(tab: BrowserTab) {
  heading = boxes(tab, "thead th:nth-child(2)").first_where(box => box.height > 10.0) else return
  expect boxes(tab, ".time").all(time => heading.x <= time.x < heading.x + heading.width)
}

fn expect_no_scrolling_in_the_pause(tab: BrowserTab, height: Int) {
  (help, last) = (tab.bounding_box(css("dialog")), tab.bounding_box("Abandon this afternoon"))
  expect last.y + last.height <= help.y + help.height <= F64(height)
}

test "the longest list scrolls, with its button and the reason for a refusal still in view" {
  set_time_limit(2m)
  (width, height) = each(four_sizes)
  tab = open_on(with_seats_kept(Hosted(:sunday, 0)), width: width, height: height)
  for color in ["blue", "red", "green"] { tab.click(step(color)) }
  open_list(tab)
  expect_news_clear_of(tab, "dialog button")
  for name in ["Awa", "Ousmane"] { tab.click("Ask {name} to come later") }
  expect_on_screen(
    tab,
    "dialog, dialog header button, .nephew, .refusal, #keep-ousmane",
    width,
    height,
  )
  expect not tab.overflows_horizontally(css("html, dialog, .latecomers"))
}

test "on a small phone that's held sideways, the list's times are under their heading" {
  tab = open_on(Hosted(:tuesday, 0), width: 640, height: 360)
  open_list(tab)
  expect tab.is_visible("Comes at")
  expect_times_under_their_heading(tab)
}

test "at any width, the list is cards, or its times are under their heading" {
  set_time_limit(2m)
  tab = open_on(Hosted(:tuesday, 0))
  open_list(tab)
  height = each(390, 600, 800)
  for width in 360..=800 by 20 {
    tab.resize(width, height)
    expect_times_under_their_heading(tab)
  }
}

test "on a phone, the help has a tab for each chapter, and none needs scrolling" {
  set_time_limit(2m)
  (width, height) = each(phones)
  tab = open_on(Hosted(:tuesday, 0), width: width, height: height)
  tab.click("Pause and help")
  for (chapter, first_step) in [
    ("The guests", "Seat"), ("The latecomers", "Open the list"), ("The tea", "Brew"),
  ] {
    tab.click(role(:tab, chapter))
    expect tab.texts(css(".chapter b"))[0] == first_step
    expect_no_scrolling_in_the_pause(tab, height)
  }
}

test "on a laptop, the longest day's name leaves the top bar room, and the help needs no scrolling" {
  tab = open_on(hosted_by_advice(:friday, 51, 1))
  expect are_apart(boxes(tab, ".game > header :is(h1, p, li, button)"))
  expect not tab.overflows_horizontally(css("html, .aside"))
  tab.press("p")
  expect_no_scrolling_in_the_pause(tab, 800)
}
