import random
import ./days { Day }
import ./positions { hosted_by_advice }

test "on each of the three set days, everyone can be given all three glasses" {
  // Sunday takes about 180 moves, so it needs quicker hands.
  (day, pace) = each((Day.tuesday, 1), (Day.friday, 1), (Day.sunday, 2))
  guests = hosted_by_advice(day, day.minutes, pace).afternoon.gathering.guests
  expect guests.count(guest => guest.has_had_all_three()) == day.guest_count
}

test "the advice is never refused, whoever comes" (seed: Int) {
  afternoon = hosted_by_advice(:any_day, Day.any_day.minutes, 1, seed: seed).afternoon
  expect afternoon.is_over() and afternoon.gathering.guests.size == 12
}

// Any move at all, which may well be refused.
fn whim(gathering: Gathering, edit rng: random.Rng) -> Move {
  who = gathering.guests[rng.below(gathering.guests.size)].who
  (pot, glass) = (rng.below(3), rng.below(4))
  moves: List<Move> = [
    :seat(who, all_seats[rng.below(8)]),
    :serve(glass, who),
    :chore(:brew(pot)),
    :chore(:sweeten(pot)),
    :chore(:pour(pot, :flat)),
    :chore(:tip_out(pot)),
    :chore(:change_leaves(pot)),
    :chore(:rinse(glass)),
    :chore(:pour_back(glass)),
  ]
  moves[rng.below(moves.size)]
}

test "the advice is never refused, whatever the host has done instead" (day: Day, seed: Int) {
  var afternoon = day.begin(seed: seed), rng = random.new(seed)
  while not afternoon.is_over() {
    if advise(afternoon) is some(move) {
      var obeyed = afternoon
      expect obeyed.make(move) succeeds
      if rng.below(4) > 0 { afternoon = obeyed }
    }

    afternoon.make(whim(afternoon.gathering, edit rng)) catch _ {}
    afternoon.pass_minute()
  }
}

test "the aunt advises a kept seat only for a guest at the gate who has no other" (
  day: Day,
  seed: Int,
) {
  var afternoon = day.begin(seed: seed), rng = random.new(seed)
  while not afternoon.is_over() {
    if not afternoon.expected.is_empty() {
      who = afternoon.expected[rng.below(afternoon.expected.size)].who
      afternoon.make(:plan(:keep_seat(who, all_seats[rng.below(8)])))
    }

    if advise(afternoon) is some(move) {
      if move is :seat(who, seat) and afternoon.kept_for(seat) is not none {
        expect afternoon.gathering.at_gate().any(guest => guest.who == who)
        choices = all_seats.filter(other => afternoon.gathering.if_seated(who, other) is not none)
        expect choices.all(other => afternoon.kept_for(other) is not none)
      }

      afternoon.make(move)
    }

    afternoon.pass_minute()
  }
}

test "the aunt passes up company for a kept seat, but leaves nobody standing for one" {
  var afternoon = Day.sunday.begin()
  afternoon.make(:seat(:lamine, 0))
  expect advise(afternoon) == Move.seat(:ndeye, 1)
  afternoon.make(:plan(:keep_seat(:ousmane, 1)))
  expect advise(afternoon) == Move.seat(:ndeye, 2)
  for seat in 2..8 {
    afternoon.make(:plan(:keep_seat(afternoon.expected[seat].who, seat)))
  }

  expect advise(afternoon) == Move.seat(:ndeye, 1)

  // Once she's seated, she isn't moved to it.
  afternoon.make(:seat(:ndeye, 7))
  expect advise(afternoon) == Move.chore(:brew(0))
}

test "there's no advice while the only thing to do is wait" {
  var afternoon = Day.tuesday.begin()
  for move in [Move.seat(:ousmane, 0), Move.seat(:awa, 1), Move.chore(:brew(0))] {
    expect advise(afternoon) == move
    afternoon.make(move)
  }

  expect advise(afternoon) is none
}
