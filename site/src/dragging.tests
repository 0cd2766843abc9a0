import test_tabs { BrowserTab, css, wait }
import ./steps { host, host_until_tea_is_ready, pour_from, time, tray, wait_until }

with test_tabs

fn drag(tab: BrowserTab, from: Str, to: Str) {
  tab.point_at(from, 40.0, 40.0)
  tab.pointer_down()
  tab.point_at(from, 60.0, 50.0)
  wait(100ms)
  for y in [100.0, 110.0, 120.0] { tab.point_at(to, 55.0, y) }
  tab.pointer_up()
}

test "a guest can be dragged from the gate to a seat, and on to another" {
  tab = host("A quiet Tuesday")
  for seat in [6, 2] {
    drag(tab, css("[data-guest=Awa]"), css("[data-seat='{seat}']"))
    expect tab.texts(css("[data-seat='{seat}'] .name")) == ["Awa"]
  }
}

test "a guest who's dropped nowhere is put down, and the clock goes on" {
  tab = host("A quiet Tuesday")
  drag(tab, css("[data-guest=Awa]"), css(".mat"))
  wait(3s)
  expect time(tab) == "16:31" and tab.is_visible("Seat Awa")
}

test "a glass can be dragged to a guest" {
  tab = host_until_tea_is_ready()
  for _ in 0..2 { pour_from(tab, "blue") }
  drag(tab, "Glass 2", "Serve Awa")
  expect tray(tab) == ["First round", "With a guest", "Clean", "Clean"]
}

test "a guest who's already in hand can be dragged" {
  tab = host("A quiet Tuesday")
  tab.click("Seat Awa")
  drag(tab, css("[data-guest=Awa]"), css("[data-seat='6']"))
  expect tab.texts(css("[data-seat='6'] .name")) == ["Awa"]
}

test "a file that's dropped on a guest doesn't serve them" {
  tab = host_until_tea_is_ready()
  pour_from(tab, "blue")
  tab.add_file("mint.txt", "text/plain", "mint")
  tab.drop_files("Serve Awa", ["mint.txt"])
  expect tray(tab)[0] == "First round"
}

// A drag picks its thing up a frame after it begins, and a minute can end in between. No time
// passes in a test's frame, so this sends the drag's event just after the tick.
test "tea that goes cold just as it's dragged isn't picked up, and the clock goes on" {
  tab = host_until_tea_is_ready()
  pour_from(tab, "blue")
  wait_until(tab, "17:05")
  expect tray(tab)[0] == "Rinse"
  tab.fire_event(css(".place:first-child"), "dragstart")
  wait(2s)
  expect time(tab) == "17:06" and tab.count(css(".picked")) == 0
}
