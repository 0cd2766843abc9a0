fn TeaSet.wait(edit self, minutes: Int) {
  for _ in 0..minutes { @pass_minute() }
}

// The first two pots hold a sweetened first round.
fn ready_to_pour() -> TeaSet {
  var set = TeaSet()
  for pot in 0..2 { set.work(:brew(pot)) }
  set.wait(10)
  for pot in 0..2 { set.work(:sweeten(pot)) }
  set
}

test "a third pot waits for a burner, and takes the one that's freed" {
  var set = TeaSet()
  set.work(:brew(0))
  set.work(:brew(1))
  set.wait(10)
  expect set.work(:brew(2)) fails Refusal.burners_busy
  set.work(:sweeten(1))
  set.work(:brew(2))
  expect set.pots[2].burner() == Burner.right
}

test "a used glass isn't filled again until its rinse is over" {
  var set = ready_to_pour()
  for _ in 0..3 { set.work(:pour(0, :thick)) }
  set.work(:pour(1, :thick))
  set.hand_over(2)
  set.wait(4)
  expect set.work(:rinse(2)) fails Refusal.nothing_to_rinse
  set.wait(1)
  expect set.work(:pour(1, :thin)) fails Refusal.no_clean_glass
  set.work(:rinse(2))
  set.wait(1)
  expect set.work(:pour(1, :thin)) fails Refusal.no_clean_glass
  set.wait(1)
  set.work(:pour(1, :thin))
  expect set.glasses[2].tea()?.foam == Foam.thin
}

test "a glass whose tea goes cold needs rinsing too" {
  var set = ready_to_pour()
  set.wait(20)
  set.work(:pour(0, :thick))
  set.wait(4)
  expect set.used_glass() is none
  set.wait(1)
  expect set.used_glass() == 0
}

test "the coolest glass of a round is offered first" {
  var set = TeaSet()
  for pot in 0..2 { set.work(:brew(pot)) }
  set.wait(10)
  set.work(:sweeten(0))
  set.wait(3)
  set.work(:sweeten(1))
  set.work(:pour(1, :thick))
  set.work(:pour(0, :thick))
  set.work(:pour(1, :thick))
  expect set.glass_of(:first) == 1 and set.glass_of(:second) is none
}

fn pot_holds(set: TeaSet, pot: PotIndex, glasses: Int, hot_for: Int) -> Bool {
  set.pots[pot].stage == :sweetened(Tea { round: :first, hot_for }, glasses)
}

test "a pot that was poured dry or tipped out takes back each of its glasses, without their foam" {
  var set = ready_to_pour()
  for _ in 0..2 { set.work(:pour(1, :thick)) }
  set.work(each(Chore.pour(1, :thin), Chore.tip_out(1)))
  set.wait(24)
  set.work(:pour_back(1))
  expect pot_holds(set, 1, 1, 1)
  set.work(:pour_back(0))
  expect pot_holds(set, 1, 2, 1) and pot_holds(set, 0, 3, 1)
}

test "a glass that's clean, served, rinsing or cold has nothing to pour back" {
  var set = ready_to_pour()
  for _ in 0..3 { set.work(:pour(0, :thick)) }
  set.hand_over(0)
  set.work(:pour_back(1))
  for glass in [0, 1, 3] {
    expect set.work(:pour_back(glass)) fails Refusal.nothing_to_serve
  }

  set.wait(25)
  for glass in [0, 2] {
    expect set.work(:pour_back(glass)) fails Refusal.nothing_to_serve
  }
}

test "a pot that has moved on takes nothing back, even once it has a first round again" {
  var set = ready_to_pour()
  for pot in 0..2 { set.work(:pour(pot, :thick)) }
  set.work(:tip_out(0))
  chores: List<Chore> = [:change_leaves(0), :brew(0), :sweeten(0), :pour(0, :flat), :tip_out(0)]

  // Without the new leaves, that brew is the second round.
  for chore in chores[each(0, 1)..] {
    if chore is :sweeten(_) { set.wait(10) }
    set.work(chore)
    expect set.work(:pour_back(0)) fails Refusal.pot_moved_on
  }

  expect set.glasses[0].tea() == Tea { round: :first, foam: :thick, hot_for: 15 }
  set.work(:pour_back(1))
  expect pot_holds(set, 1, 3, 15)
}
