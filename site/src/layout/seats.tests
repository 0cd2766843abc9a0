// A kept seat's mark, and the wait that each seat shows.
import test_tabs { css, wait }
import ../rules/positions { with_full_benches, with_seats_kept }
import ../steps { listed, open_list, open_on }
import ./measuring {
  are_apart, boxes, expect_all_in_view, expect_on_screen, five_sizes, four_sizes, make_news,
}

with test_tabs

test "a kept seat's mark can be read with someone in it, and while another seat is chosen" {
  set_time_limit(2m)
  (width, height) = each(four_sizes)
  tab = open_on(with_seats_kept(with_full_benches()), width: width, height: height)
  make_news(tab)
  expect_all_in_view(tab, width, height)
  marks = boxes(tab, ".kept")
  expect marks.size == 6 and marks.all(mark => mark.height >= 14.0)

  open_list(tab)
  tab.click("Seat 1 kept for Ousmane")
  expect_all_in_view(tab, width, height)
  expect are_apart(boxes(tab, ".kept, .tag, .forecast, .prompt button"))

  // The browser mustn't take this same Escape to close the list as well.
  tab.press("escape")
  wait(1s)
  expect listed(tab).size == 6
}

test "while a seat is chosen, each seat's wait shows along with its sitter's bubble" {
  set_time_limit(2m)
  (width, height) = each(five_sizes)
  tab = open_on(with_seats_kept(with_full_benches()), width: width, height: height)
  open_list(tab)
  tab.click(css("#keep-cheikh"))
  expect tab.texts(css(".forecast b"))
    == [32, 32, 48, 16, 32, 32, 48, 32].map(minutes => "{minutes} min")
  expect tab.texts(css(".rounds .wanted")) == ["3", "3", "3", "2", "2", "2", "1", "1"]
  expect_on_screen(tab, ".forecast, .rounds", width, height)
  expect are_apart(boxes(tab, ".forecast, .rounds, .kept, .tag"))
}
