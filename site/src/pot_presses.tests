// A pot ignores a hasty press, which is one that comes within 0.3 seconds of its last step.
import test_tabs { BrowserTab, becomes_true, css, in_row, wait }
import ./steps { condition_of, host, host_until_tea_is_ready, pour_from, step, tray, wait_until }

with test_tabs

// Presses the blue pot's button once after each of these waits.
fn tap_after(tab: BrowserTab, gaps: [Duration]) {
  for gap in gaps {
    wait(gap)
    tab.click(step("blue"))
  }
}

fn foams(tab: BrowserTab) -> List<Text> {
  tab.texts(css(".tray small")).map(caption => "{caption.cut(',').0}")
}

fn host_until_blue_boils() -> BrowserTab {
  tab = host("A quiet Tuesday")
  tab.click(step("blue"))
  wait_until(tab, "16:40")
  tab
}

test "a double click on Sweeten pours nothing" {
  tab = host_until_blue_boils()
  tap_after(tab, [0s, 150ms])
  wait(2s)
  expect condition_of(tab, "blue").starts_with("3 glasses") and tab.count(css(".piece")) == 0
  expect tray(tab) == ["Clean", "Clean", "Clean", "Clean"]
}

test "an ignored press doesn't lengthen the wait" {
  tab = host_until_blue_boils()
  tap_after(tab, [0s, 150ms, 200ms])
  expect tab.texts(step("blue")) == ["Stop in the gold"]
}

test "a tap that's just too late to stop a pour doesn't spoil a second glass" {
  tab = host_until_tea_is_ready()
  tap_after(tab, [0s, 1600ms])
  wait(2s)
  expect foams(tab) == ["no foam"] and condition_of(tab, "blue").starts_with("2 glasses")
}

test "a tap that's just too late to stop the last pour doesn't start the next brew" {
  tab = host_until_tea_is_ready()
  for _ in 0..2 { pour_from(tab, "blue") }
  tap_after(tab, [0s, 1600ms])
  wait(2s)
  expect tab.texts(step("blue")) == ["Brew second round"]
}

test "an ignored press's release is ignored too, but letting go of a pour holds nothing up" {
  tab = host_until_tea_is_ready()
  tab.click(step("blue"))
  wait(150ms)
  pour_from(tab, "blue", held: 350ms)
  tap_after(tab, [650ms])
  expect foams(tab) == ["thick foam"]
  for _ in 0..2 { pour_from(tab, "red") }
  expect foams(tab) == ["thick foam", "thick foam", "thick foam"]
}

type Step = brew | sweeten | start_pour | stop_pour | reach_top | change_leaves
type Way = pointer | digit | enter | screen_reader

// Brings the blue pot to this step, and takes it.
fn take_step(tab: BrowserTab, last: Step) {
  tab.click(step("blue"))
  if last is :brew { return }
  tap_after(tab, [36s])
  match last {
    :brew | :sweeten => {}
    :start_pour => tap_after(tab, [1s])
    :stop_pour => tap_after(tab, [1s, 1s])
    :reach_top => {
      tap_after(tab, [1s])
      expect becomes_true(3s, () => tray(tab)[0] != "Clean")
    }
    :change_leaves => {
      for _ in 0..2 {
        tab.click(in_row("Blue pot", "Tip out"))
        tap_after(tab, [1s, 29s])
      }

      tab.click(in_row("Blue pot", "Tip out"))
      tap_after(tab, [1s])
    }
  }
}

fn hold(tab: BrowserTab, way: Way, length: Duration) {
  if way is :pointer { return pour_from(tab, "blue", held: length) }
  if way is :screen_reader {
    tab.fire_event(step("blue"), "click", detail: "0")
    return wait(length)
  }

  key = if way is :digit { "1" } else { "enter" }
  tab.key_down(key)
  wait(length)
  tab.key_up(key)
}

// All that shows 0.8 s after this step, if it's followed by a gap and then a long press.
fn screen_after(last: Step, pace: Str, gap: Duration, way: Way) -> Text {
  tab = host("A quiet Tuesday", browser: "{gap} {way.name}")
  for label in ["Pause and help", pace, "Carry on"] { tab.click(label) }
  take_step(tab, last)
  wait(gap)
  if gap < 800ms { hold(tab, way, 800ms - gap) }
  screen = tab.screen()
  tab.close()
  screen
}

test "after any step, at any pace, a press changes something exactly when 0.3 s have passed" {
  set_time_limit(8m)
  last = each(Step.all)
  pace = ["Steady", "Slow", "Brisk"][Int(last) % 3]
  unpressed = screen_after(last, pace, 800ms, :pointer)
  for way in Way.all {
    expect screen_after(last, pace, 280ms, way) == unpressed
    expect screen_after(last, pace, 300ms, way) != unpressed
  }
}

test "a pour goes on being held through a hasty press by other means, however that ends" {
  tab = host_until_tea_is_ready()
  tab.key_down("1")
  wait(150ms)
  tab.finger_down(step("blue"), 20.0, 20.0)
  wait(350ms)
  if each(true, false) { tab.finger_up() } else { tab.cancel_touch() }
  wait(650ms)
  tab.key_up("1")
  expect foams(tab) == ["thick foam"]
}

test "a press that's refused doesn't hold up the next" {
  tab = host("A quiet Tuesday")
  tab.click(step("blue"))

  // The pot boils between these two.
  tap_after(tab, [19600ms, 200ms])
  expect tab.texts(step("blue")) == ["Hold to pour"]
}

test "a press that can't start a pour during another doesn't hold up the next" {
  tab = host_until_tea_is_ready()
  tab.click(step("blue"))
  wait(1s)
  for color in ["red", "blue", "red"] { tab.click(step(color)) }
  expect tab.texts(step("red")) == ["Stop in the gold"]
}

test "a step at one pot holds up neither the other pots nor its own other buttons" {
  tab = host_until_blue_boils()
  for target in [step("blue"), step("red"), in_row("Blue pot", "Tip out")] { tab.click(target) }
  expect tab.texts(css(".step")) == ["Brew second round", "Brewing…", "Brew first round"]
}
