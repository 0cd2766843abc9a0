import test_tabs { BrowserTab, css, in_row, wait }
import ./steps {
  condition_of, host_until_tea_is_ready, latest_news, patience, pour_from, step, sweeten, tray,
  wait_until,
}

with test_tabs

test "the foam depends on when the button is let go" {
  (held, foam, depth) =
    each((350ms, "no foam", "6"), (700ms, "thin foam", "13"), (1150ms, "thick foam", "24"))
  tab = host_until_tea_is_ready()
  tab.hover(step("blue"))
  tab.pointer_down()
  wait(held)
  expect tab.texts(css(".close-up")) == [foam]
  tab.pointer_up()
  expect tab.texts(css(".tray small")) == ["{foam}, hot 25 min"]
  expect tab.attribute(css(".tray .foam"), "height") == depth
}

test "thick foam earns ten minutes, which Awa's one conversation doubles" {
  tab = host_until_tea_is_ready()
  pour_from(tab, "blue")
  expect patience(tab, "Awa") == "38 min"
  tab.click("Serve Awa")
  expect patience(tab, "Awa") == "58 min"
}

test "holding on too long splashes, and pours just one glass" {
  tab = host_until_tea_is_ready()
  pour_from(tab, "blue", held: 4s)
  expect latest_news(tab).starts_with("Too high!") and tab.has_text(css(".tray small"), "no foam")
  expect tray(tab) == ["First round", "Clean", "Clean", "Clean"]
}

test "two taps pour as well as a hold does" {
  tab = host_until_tea_is_ready()
  tab.click(step("blue"))
  wait(1150ms)
  tab.click(step("red"))
  tab.click(step("blue"))
  expect tab.texts(css(".tray small")) == ["thick foam, hot 25 min"]
  expect condition_of(tab, "red").starts_with("3 glasses")
}

test "letting go of the last glass doesn't start the next brew" {
  tab = host_until_tea_is_ready()
  for _ in 0..3 { pour_from(tab, "blue") }
  expect tab.texts(step("blue")) == ["Brew second round"]
}

test "a key that's held on the button pours one glass, however it repeats" {
  key = each("space", "enter")
  tab = host_until_tea_is_ready()
  tab.focus(step("blue"))
  tab.key_down(key)
  for _ in 0..5 {
    wait(230ms)
    tab.key_repeat(key)
  }

  tab.key_up(key)
  expect tab.texts(css(".tray small")) == ["thick foam, hot 25 min"]
  expect tab.count(css(".close-up")) == 0
}

test "a pour that's interrupted loses no tea" {
  tab = host_until_tea_is_ready()
  if each(true, false) {
    tab.finger_down(step("blue"), 20.0, 20.0)
    wait(500ms)
    tab.cancel_touch()
  } else {
    tab.click(step("blue"))
    tab.click("Seat Fatou")
  }

  wait(3s)
  expect condition_of(tab, "blue").starts_with("3 glasses") and tray(tab)[0] == "Clean"
  expect tab.count(css(".close-up")) == 0
}

test "the gold band covers the heights that give thick foam, which come later at the slow pace" {
  tab = host_until_tea_is_ready()
  for target in ["Pause and help", "Slow", "Carry on", step("blue")] { tab.click(target) }

  // Heights of 62 and 90 are drawn at -66 - 1.7 * 62 and -66 - 1.7 * 90.
  expect tab.attribute(css(".picture [stroke='#f5ad00']"), "d") == "M-54 -171.4V-219.0"
  wait(1150ms)
  expect tab.texts(css(".close-up")) == ["thin foam"]
  wait(500ms)
  expect tab.texts(css(".close-up")) == ["thick foam"]
}

test "tea that goes cold in the middle of a pour doesn't reach the glass" {
  tab = host_until_tea_is_ready()
  wait_until(tab, "17:04")
  wait(1s)
  pour_from(tab, "blue")
  expect tray(tab)[0] == "Clean" and tab.texts(step("blue")) == ["Brew second round"]
}

// How far down the scale the arrow is. Its path is "M-46 {y}l…".
fn arrow_y(tab: BrowserTab) -> F64? {
  path = try tab.attribute(css(".picture [d^='M-46 ']"), "d")
  (try path.strip_prefix("M-46 ")).cut('l').0.to_float()
}

test "the arrow is in the gold exactly when letting go gives thick foam" {
  (held, caption, foam) = each(
    (880ms, "thin foam", "thin foam"),
    (1000ms, "thick foam", "thick foam"),
    (1320ms, "thick foam", "thick foam"),
    (1420ms, "too high!", "no foam"),
  )
  tab = host_until_tea_is_ready()
  tab.click(step("blue"))
  wait(held)

  // The gold runs from -219 down to -171.4.
  expect tab.is_visible(css(".close-up rect[y='-219'][height^='47.']"))
  y = arrow_y(tab) else panic("the scale has an arrow")
  is_thick = foam == "thick foam"
  expect (-219.0 < y <= -171.4) == is_thick and tab.is_visible(css(".perfect")) == is_thick
  expect tab.texts(css(".close-up")) == [caption]
  tab.click("Stop in the gold")
  expect tab.texts(css(".tray small")) == ["{foam}, hot 25 min"]
  expect latest_news(tab).starts_with("Too high!") == (caption == "too high!")
}

test "on a phone, the scale lies flat, and its arrow runs from left to right through the gold" {
  tab = host_until_tea_is_ready()
  tab.resize(360, 640)
  tab.click(step("blue"))
  for (later, caption) in [(880ms, "thin foam"), (120ms, "thick foam"), (420ms, "too high!")] {
    wait(later)
    arrow = tab.bounding_box(css(".flat-scale [d^='M-46 ']"))
    gold = tab.bounding_box(css(".flat-scale [stroke='#f5ad00']"))
    tip = arrow.x + arrow.width / 2.0
    expect tab.texts(css(".close-up")) == [caption]
    expect (tip < gold.x, tip > gold.x + gold.width)
      == (caption == "thin foam", caption == "too high!")
  }
}

test "the close-up shows the round that's being poured" {
  tab = host_until_tea_is_ready()
  tab.click(in_row("Red pot", "Tip out"))
  tab.click(step("red"))
  wait_until(tab, "16:48")
  sweeten(tab, "red")
  tab.click(step("red"))
  expect tab.attribute(css("#pot-red .close-up .tea"), "fill") == "#b4561a"
}

test "starting a pour puts down whatever was in hand" {
  tab = host_until_tea_is_ready()
  tab.click("Seat Fatou")
  pour_from(tab, "blue")
  expect tray(tab)[0] == "First round" and tab.count(css(".seat-choice")) == 0
}

test "a pot that's tipped out in the middle of a pour doesn't go on to splash" {
  tab = host_until_tea_is_ready()
  tab.click(step("blue"))
  tab.click(in_row("Blue pot", "Tip out"))
  wait(2s)
  expect tab.texts(css(".piece")) == ["That pot has no sweetened tea in it. ×"]
}

type Mishap = nothing | tipped_out | gone_cold | guest_picked_up
type Finish = in_the_gold | too_high | never_stopped

test "a splash is reported exactly when a glass is filled from too high" {
  (mishap, finish) = (each(Mishap.all), each(Finish.all))
  tab = host_until_tea_is_ready()
  if mishap is :gone_cold { wait(49s) }
  tab.key_down("1")
  wait(100ms)
  if mishap is :tipped_out { tab.click(in_row("Blue pot", "Tip out")) }
  if mishap is :guest_picked_up { tab.click("Move Awa") }
  wait(match finish {
    :in_the_gold => 1050ms
    :too_high => 1320ms
    :never_stopped => 2s
  })

  tab.key_up("1")

  is_poured = mishap is :nothing
  expect tray(tab)[0] == if is_poured { "First round" } else { "Clean" }
  expect tab.has_text(css("body"), "splashed") == (is_poured and finish is not :in_the_gold)
}

test "the tap that was meant to stop a pour doesn't start a brew, though the tea has gone cold" {
  tab = host_until_tea_is_ready()
  wait(49s)
  tab.press("1")
  wait(1150ms)
  expect condition_of(tab, "blue").starts_with("Empty.")
  tab.press("1")
  expect tab.texts(step("blue")) == ["Brew second round"]
}
