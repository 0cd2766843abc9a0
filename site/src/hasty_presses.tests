import test_tabs { BrowserTab, css, wait }
import ./steps { condition_of, host, host_until_tea_is_ready, pour_from, step, tray, wait_until }

with test_tabs

// Presses the blue pot's button once after each of these waits.
fn tap_after(tab: BrowserTab, gaps: [Duration]) {
  for gap in gaps {
    wait(gap)
    tab.click(step("blue"))
  }
}

fn foams(tab: BrowserTab) -> List<Text> {
  tab.texts(css(".tray small")).map(caption => "{caption.cut(',').0}")
}

fn host_until_blue_boils() -> BrowserTab {
  tab = host("A quiet Tuesday")
  tab.click(step("blue"))
  wait_until(tab, "16:40")
  tab
}

test "a double click on Sweeten pours nothing" {
  tab = host_until_blue_boils()
  tap_after(tab, [0s, 150ms])
  wait(2s)
  expect condition_of(tab, "blue").starts_with("3 glasses") and tab.count(css(".toast")) == 0
  expect tray(tab) == ["Clean", "Clean", "Clean", "Clean"]
}

test "an ignored press doesn't lengthen the wait" {
  tab = host_until_blue_boils()
  tap_after(tab, [0s, 150ms, 200ms])
  expect tab.texts(step("blue")) == ["Stop in the gold"]
}

test "a tap that's just too late to stop a pour doesn't spoil a second glass" {
  tab = host_until_tea_is_ready()
  tap_after(tab, [0s, 1600ms])
  wait(2s)
  expect foams(tab) == ["no foam"] and condition_of(tab, "blue").starts_with("2 glasses")
}

test "a tap that's just too late to stop the last pour doesn't start the next brew" {
  tab = host_until_tea_is_ready()
  for _ in 0..2 { pour_from(tab, "blue") }
  tap_after(tab, [0s, 1600ms])
  wait(2s)
  expect tab.texts(step("blue")) == ["Brew second round"]
}

test "an ignored press's release is ignored too, but letting go of a pour holds nothing up" {
  tab = host_until_tea_is_ready()
  tab.click(step("blue"))
  wait(150ms)
  pour_from(tab, "blue", held: 350ms)
  tap_after(tab, [650ms])
  expect foams(tab) == ["thick foam"]
  for _ in 0..2 { pour_from(tab, "red") }
  expect foams(tab) == ["thick foam", "thick foam", "thick foam"]
}
