// Where one layout gives way to the next. site/layouts.css names them.
import test_tabs { BoundingBox, css, role }
import ../rules/diary { Hosted }
import ../steps { open_on }

with test_tabs

type Place = beside | below

fn place_of(box: BoundingBox, other: BoundingBox) -> Place? {
  // A browser gives positions to a fraction of a pixel, so two edges that touch may seem to cross.
  if box.x >= other.x + other.width - 0.5 { return :beside }
  if box.y >= other.y + other.height - 0.5 { :below } else { none }
}

test "the layouts meet at widths of 630 and 781, heights of 550 and 780, and a square window" {
  set_time_limit(2m)
  (width, height, right_bench, mat, has_burners, help_tabs) = each(
    (781, 550, Place.beside, Place.below, true, 0),
    (900, 901, Place.below, Place.below, true, 0),
    (780, 780, Place.below, Place.below, true, 3),
    (780, 779, Place.below, Place.below, false, 3),
    (780, 550, Place.below, Place.below, false, 3),
    (629, 549, Place.below, Place.below, false, 3),
    (781, 549, Place.below, Place.beside, true, 3),
    (630, 549, Place.below, Place.beside, true, 3),
  )
  tab = open_on(Hosted(:tuesday, 0), width: width, height: height)
  benches = tab.bounding_boxes(css(".bench"))
  expect place_of(benches[1], benches[0]) == right_bench
  expect place_of(tab.bounding_box(css(".mat")), benches[1]) == mat
  expect tab.is_visible(css(".stove")) == has_burners

  tab.click("Pause and help")
  expect tab.count(role(:tab)) == help_tabs
  expect tab.count(css("dialog section:has(h3)")) == if help_tabs == 0 { 3 } else { 1 }
}
