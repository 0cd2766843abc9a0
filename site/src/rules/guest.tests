fn seated(who: Neighbor) -> Guest {
  var guest = Guest(who)
  guest.go_to(:seated(0))
  guest
}

fn minutes_until_gone(edit guest: Guest, conversations: Conversations) -> Int {
  var minutes = 0
  while guest.is_here() {
    guest.pass_minute(conversations)
    minutes += 1
  }

  minutes
}

fn drink_up(edit guest: Guest, round: Round) {
  guest.drink(Tea { round, foam: :thin })
  for _ in 0..5 { guest.pass_minute(0) }
}

test "Moussa's twelve minutes are doubled by one conversation and tripled by two" {
  (conversations, minutes) = each((0, 12), (1, 24), (2, 36))
  var moussa = seated(:moussa)
  expect moussa.patience(conversations) == minutes
  expect minutes_until_gone(edit moussa, conversations) == minutes
}

test "a glass with thick foam keeps a guest for five minutes of sipping and ten more" {
  var moussa = seated(:moussa)
  moussa.drink(Tea { round: :first, foam: :thick })
  expect moussa.drink(Tea { round: :second }) fails Refusal.still_sipping
  expect minutes_until_gone(edit moussa, 0) == 12 + 5 + 10
}

test "a guest takes no round early, twice or standing up" {
  var awa = Guest(:awa)
  expect awa.drink(Tea { round: :first }) fails Refusal.not_seated
  awa.go_to(:seated(3))
  expect awa.drink(Tea { round: :second }) fails Refusal.out_of_order
  drink_up(edit awa, :first)
  expect awa.drink(Tea { round: each(Round.first, Round.third) }) fails Refusal.out_of_order
}

test "after the third glass a guest lingers for just the time that it earned" {
  var binta = seated(:binta)
  for round in Round.all { drink_up(edit binta, round) }
  expect binta.drink(Tea { round: :first }) fails Refusal.had_all_three
  expect minutes_until_gone(edit binta, 0) == 7
}
