fn TeaSet.wait(edit self, minutes: Int) {
  for _ in 0..minutes { @pass_minute() }
}

// The first two pots hold a sweetened first round.
fn ready_to_pour() -> TeaSet {
  var set = TeaSet()
  for pot in 0..2 { set.work(:brew(pot)) }
  set.wait(10)
  for pot in 0..2 { set.work(:sweeten(pot)) }
  set
}

test "a third pot waits for a burner, and takes the one that's freed" {
  var set = TeaSet()
  set.work(:brew(0))
  set.work(:brew(1))
  set.wait(10)
  expect set.work(:brew(2)) fails Refusal.burners_busy
  set.work(:sweeten(1))
  set.work(:brew(2))
  expect set.pots[2].burner() == Burner.right
}

test "a used glass isn't filled again until its rinse is over" {
  var set = ready_to_pour()
  for _ in 0..3 { set.work(:pour(0, :thick)) }
  set.work(:pour(1, :thick))
  set.hand_over(2)
  set.wait(4)
  expect set.work(:rinse(2)) fails Refusal.nothing_to_rinse
  set.wait(1)
  expect set.work(:pour(1, :thin)) fails Refusal.no_clean_glass
  set.work(:rinse(2))
  set.wait(1)
  expect set.work(:pour(1, :thin)) fails Refusal.no_clean_glass
  set.wait(1)
  set.work(:pour(1, :thin))
  expect set.glasses[2].tea()?.foam == Foam.thin
}

test "a glass whose tea goes cold needs rinsing too" {
  var set = ready_to_pour()
  set.wait(20)
  set.work(:pour(0, :thick))
  set.wait(4)
  expect set.used_glass() is none
  set.wait(1)
  expect set.used_glass() == 0
}

test "the coolest glass of a round is offered first" {
  var set = TeaSet()
  for pot in 0..2 { set.work(:brew(pot)) }
  set.wait(10)
  set.work(:sweeten(0))
  set.wait(3)
  set.work(:sweeten(1))
  set.work(:pour(1, :thick))
  set.work(:pour(0, :thick))
  set.work(:pour(1, :thick))
  expect set.glass_of(:first) == 1 and set.glass_of(:second) is none
}
