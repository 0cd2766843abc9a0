import random
import ./days { Day }

// Hosts a whole day by the advice. A refused move fails the test.
fn follow_advice(day: Day, moves_a_minute: Int, seed: Int = 0) -> Gathering {
  var afternoon = day.begin(seed: seed)
  while not afternoon.is_over() {
    for _ in 0..moves_a_minute {
      if advise(afternoon) is some(move) { afternoon.make(move) }
    }

    afternoon.pass_minute()
  }

  afternoon.gathering
}

test "on each of the three set days, everyone can be given all three glasses" {
  // Sunday takes about 180 moves, so it needs quicker hands.
  (day, pace) = each((Day.tuesday, 1), (Day.friday, 1), (Day.sunday, 2))
  expect follow_advice(day, pace).guests.count(guest => guest.has_had_all_three())
    == day.guest_count
}

test "the advice is never refused, whoever comes" (seed: Int) {
  expect follow_advice(:any_day, 1, seed: seed).guests.size == 12
}

// Any move at all, which may well be refused.
fn whim(gathering: Gathering, edit rng: random.Rng) -> Move {
  who = gathering.guests[rng.below(gathering.guests.size)].who
  (pot, glass) = (rng.below(3), rng.below(4))
  moves: List<Move> = [
    :seat(who, all_seats[rng.below(8)]),
    :serve(glass, who),
    :chore(:brew(pot)),
    :chore(:sweeten(pot)),
    :chore(:pour(pot, :flat)),
    :chore(:tip_out(pot)),
    :chore(:change_leaves(pot)),
    :chore(:rinse(glass)),
  ]
  moves[rng.below(moves.size)]
}

test "the advice is never refused, whatever the host has done instead" (day: Day, seed: Int) {
  var afternoon = day.begin(seed: seed), rng = random.new(seed)
  while not afternoon.is_over() {
    if advise(afternoon) is some(move) {
      var obeyed = afternoon
      expect obeyed.make(move) succeeds
      if rng.below(4) > 0 { afternoon = obeyed }
    }

    afternoon.make(whim(afternoon.gathering, edit rng)) catch _ {}
    afternoon.pass_minute()
  }
}

test "there's no advice while the only thing to do is wait" {
  var afternoon = Day.tuesday.begin()
  for move in [Move.seat(:ousmane, 0), Move.seat(:awa, 1), Move.chore(:brew(0))] {
    expect advise(afternoon) == move
    afternoon.make(move)
  }

  expect advise(afternoon) is none
}
