fn brew_for(edit pot: Pot, minutes: Int) {
  pot.brew(:left)
  for _ in 0..minutes { pot.pass_minute() }
}

test "one set of leaves gives three glasses of each round, and then no more" {
  var pot = Pot(), poured = List<Int>()
  for _ in 0..3 {
    brew_for(edit pot, 10)
    pot.sweeten()
    while pot.glasses_left() > 0 { poured.push(pot.pour().round.number) }
  }

  expect poured == [1, 1, 1, 2, 2, 2, 3, 3, 3]
  expect pot.brew(:left) fails Refusal.leaves_spent
  pot.change_leaves()
  expect pot.next_round() == Round.first
}

test "a first round boils in ten minutes, and can't be poured until it's sweetened" {
  var pot = Pot()
  brew_for(edit pot, 9)
  expect pot.sweeten() fails Refusal.not_boiled
  pot.pass_minute()
  expect pot.pour() fails Refusal.nothing_to_pour
  pot.sweeten()
  expect pot.burner() is none
}

test "a pot stews eight minutes after it boils" {
  (minutes, is_stewed) = each((17, false), (18, true))
  var pot = Pot()
  brew_for(edit pot, minutes)
  pot.sweeten()
  expect pot.pour().is_stewed == is_stewed
}

test "a round that goes cold or is tipped out still counts against the leaves" {
  var pot = Pot()
  brew_for(edit pot, 10)
  pot.sweeten()
  for _ in 0..24 { pot.pass_minute() }
  expect pot.glasses_left() == 3
  expect pot.change_leaves() fails Refusal.pot_in_use
  if each(true, false) { pot.pass_minute() } else { pot.tip_out() }
  expect pot.glasses_left() == 0 and pot.next_round() == Round.second
}

test "each round boils sooner than the one before" {
  var pot = Pot()
  for minutes in [10, 8, 7] {
    brew_for(edit pot, minutes - 1)
    expect not pot.has_boiled()
    pot.pass_minute()
    pot.sweeten()
    pot.tip_out()
  }
}
