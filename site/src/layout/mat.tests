// The glasses on the tray, and a pour's close-up.
import test_tabs { css }
import ../rules/positions {
  with_a_full_tray, with_full_benches, with_glasses_of, with_seats_kept, with_three_stewed_glasses,
}
import ../steps { condition_of, open_on, step, tray }
import ./measuring { are_apart, boxes, expect_all_in_view, five_sizes, is_within }

with test_tabs

test "both ways to empty a glass show in full, cover no words, and move nothing, advice or none" {
  set_time_limit(2m)
  (width, height) = each(five_sizes)
  tab = open_on(with_a_full_tray(), width: width, height: height)
  for (number, way) in [(1, "Pour back"), (2, "Pour away"), (4, "Pour back")] {
    if number == 2 {
      for target in ["Pause and help", "Your aunt's advice", "Carry on"] { tab.click(target) }
    }

    places = boxes(tab, ".bench, .glass, .pot")
    tab.click("Glass {number}")
    expect boxes(tab, ".bench, .glass, .pot") == places
    expect_all_in_view(tab, width, height)
    expect are_apart(boxes(tab, ".ways-to-empty button, .hint, .pot, .courtyard"))
    expect not tab.overflows_horizontally(css(".ways-to-empty button"))
    tab.double_click(way)
    expect tray(tab)[number - 1] == "Rinsing…" and tab.count(css(".picked, .close-up")) == 0
  }

  expect tray(tab) == ["Rinsing…", "Rinsing…", "First round", "Rinsing…"]
  expect condition_of(tab, "blue").starts_with("1 glass of first round")
  expect condition_of(tab, "red").starts_with("3 glasses of first round")
}

test "a stewed glass's words show in full in no more room, and the word goes back with the tea" {
  set_time_limit(2m)
  (width, height) = each(five_sizes)

  // The second round has the longest name.
  (hosted, pot) = each((with_three_stewed_glasses(), "red"), (with_glasses_of(:second, 8), "blue"))
  tab = open_on(hosted, width: width, height: height)
  tab.click("Glass 2")
  expect_all_in_view(tab, width, height)
  expect not tab.overflows_horizontally(css(".caption :is(b, small, .stewed)"))
  mat = tab.bounding_box(css(".mat"))
  expect boxes(tab, ".caption :is(b, small, .stewed)").all(words => is_within(words, mat))
  for words in [".caption small", ".stewed"] {
    expect are_apart(boxes(tab, "{words}, .caption b, .ways-to-empty button, .hint, .pot"))
  }

  expect tab.count(css(".stewed")) == 3
  heights = boxes(tab, ".glass").map(glass => glass.height)
  expect heights.min() == heights.max()
  tab.click("Pour back")
  expect tab.texts(css("#glass-1")) == ["Rinsing…"] and tab.count(css(".stewed")) == 2
  expect condition_of(tab, pot).starts_with("1 glass of stewed")
  expect_all_in_view(tab, width, height)
}

test "on a laptop, a pour's close-up has one scale and a tall picture, and keeps to the mat" {
  set_time_limit(2m)
  tab = open_on(with_seats_kept(with_full_benches()))
  color = each("red", "blue")
  tab.click(step(color))
  expect tab.texts(step(color)) == ["Stop in the gold"]
  expect tab.is_visible(css(".picture [stroke='#f5ad00']"))
  expect not tab.is_visible(css(".flat-scale"))
  (picture, close_up) = (tab.bounding_box(css(".picture")), tab.bounding_box(css(".close-up")))
  expect 200.0 <= picture.height <= close_up.height and picture.width >= 0.9 * close_up.width
  expect not boxes(tab, ".courtyard, .mat button").any(box => box.overlaps(close_up))
  expect_all_in_view(tab, 1280, 800)
}
