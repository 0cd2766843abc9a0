// All that the host needs is in view at once, along with the news.
import test_tabs { css, wait }
import ../rules/days { Day }
import ../rules/positions { before_two_give_up, hosted_by_advice, with_full_benches }
import ../steps { host, latest_news, open_on, step }
import ./measuring {
  boxes, essentials, expect_all_in_view, expect_news_clear_of, expect_news_covers_nothing,
  expect_on_screen, five_sizes, four_sizes, is_within, laptop, make_news, phones, tablet,
  tall_phone,
}

with test_tabs

test "the whole game is in view on a laptop, a tablet and a phone" {
  (width, height) = each(laptop, (1366, 650), tablet, tall_phone)
  tab = host("Friday after prayers")
  tab.resize(width, height)
  mat = tab.bounding_box(css(".mat"))
  expect mat.y + mat.height <= F64(height) + 1.0
  expect not tab.overflows_horizontally(css("html"))
}

test "on a phone, full benches and a guest at the gate show along with the pots and the news" {
  (width, height) = each(phones)
  tab = open_on(with_full_benches(), width: width, height: height)
  for target in ["Seat Yacine", "Serve Pape", "Seat Yacine"] { tab.click(target) }
  expect tab.count(css(".bench .tag")) == 8 and tab.count(css(".rounds")) == 8
  expect_on_screen(tab, "{essentials}, .piece", width, height)
  expect_news_covers_nothing(tab)
}

test "on a phone, everything stays in view and can be read, all afternoon" {
  set_time_limit(3m)
  (day, moves_a_minute) = each((Day.friday, 1), (Day.sunday, 2))
  tab = open_on(hosted_by_advice(day, each(22, 43, 88, 140), moves_a_minute), width: 360)
  for (width, height) in phones {
    tab.resize(width, height)
    expect_all_in_view(tab, width, height)

    // A line of 12-pixel text is 14.4 pixels high.
    expect boxes(tab, ".name, .patience").all(line => line.height >= 14.0)
  }
}

test "news, a choice and a pour all leave everything in view" {
  set_time_limit(2m)
  (width, height) = each(five_sizes[..] + [tablet])
  tab = open_on(with_full_benches(), width: width, height: height)
  make_news(tab)
  expect_all_in_view(tab, width, height)
  for target in ["Move Ndèye", "Glass 1", step("blue"), step("red")] {
    tab.click(target)
    expect tab.is_visible(css(".seat-choice, .ways-to-empty, .close-up"))
    expect_all_in_view(tab, width, height)
    if tab.is_visible("Stop in the gold") { wait(2s) }
  }
}

test "two guests who give up together can each be read of in full, and their news covers nothing" {
  set_time_limit(2m)
  (width, height) = each((360, 640), laptop)
  tab = open_on(before_two_give_up(), width: width, height: height)
  for name in ["Awa", "Fatou"] {
    wait(2500ms)
    words = css(".piece span", text: "{name} couldn't wait for a first round, and has left.")
    expect is_within(tab.bounding_box(words), tab.bounding_box(css(".piece.foremost")))
    expect_all_in_view(tab, width, height)
  }
}

test "news covers none of the controls of the pause or the closing picture" {
  set_time_limit(2m)
  (width, height) = each(four_sizes)

  // Lamine gives up at 17:44, and the afternoon ends when Binta does, two minutes later.
  tab = open_on(hosted_by_advice(:tuesday, 73, 0), width: width, height: height)
  wait(2500ms)
  expect latest_news(tab).starts_with("Lamine couldn't wait")
  tab.click("Pause and help")
  expect_news_clear_of(tab, "dialog button, dialog label")
  tab.press("escape")
  wait(4s)
  expect_news_clear_of(tab, ".ending button")
}
