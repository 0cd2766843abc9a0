// The rules of those who are still to come, and of their coming.
import ../afternoon { Afternoon, Arrival, Move }
import ../gathering { Gathering }
import ../guest { Guest, Place, Seat, sixths }
import ../latecomer { Latecomer, Nephew, Shift }
import ../neighbors { Neighbor }
import ./guests { has_only_moved }

pub spec fn has_come(gathering: Gathering, who: Neighbor) -> Bool {
  any guest in gathering.guests { guest.who == who }
}

// Nobody is expected twice, and no seat is kept for two guests.
pub spec fn have_no_clash(expected: [Latecomer]) -> Bool {
  expected.all_distinct(latecomer => latecomer.who) and every one in expected {
    every other in expected {
      one.who == other.who or one.kept_seat is none or one.kept_seat != other.kept_seat
    }
  }
}

pub spec fn is_soonest_first(expected: [Latecomer]) -> Bool {
  every later in 0..expected.size {
    every earlier in 0..later { expected[earlier].at <= expected[later].at }
  }
}

// Everyone is expected once, at the earliest time that they're given.
pub spec fn are_first_times(expected: [Latecomer], arrivals: [Arrival]) -> Bool {
  expected.all_distinct(latecomer => latecomer.who)
    and is_soonest_first(expected)
    and every latecomer in expected {
      any arrival in arrivals { latecomer == Latecomer { who: arrival.who, at: arrival.at } }
    }
    and every arrival in arrivals {
      any latecomer in expected { latecomer.who == arrival.who and latecomer.at <= arrival.at }
    }
}

// Those who are due have come in, and just the rest are expected, with nothing arranged. For anyone
// who's given two times, it's the earlier that counts.
pub spec fn has_begun_with(afternoon: Afternoon, arrivals: [Arrival]) -> Bool {
  expects_no_others = every latecomer in afternoon.expected {
    any arrival in arrivals { latecomer == Latecomer { who: arrival.who, at: arrival.at } }
  }

  expects_no_others and is_soonest_first(afternoon.expected) and every arrival in arrivals {
    has_come(afternoon.gathering, arrival.who) or any latecomer in afternoon.expected {
      latecomer.who == arrival.who and afternoon.now < latecomer.at <= arrival.at
    }
  }
}

pub spec fn is_there_at_the_start(guest: Guest, arrivals: [Arrival], start: Int) -> Bool {
  is_due = any arrival in arrivals { arrival.who == guest.who and arrival.at <= start }
  is_due and is_fresh(guest) and guest.place is :gate
}

// Those who are due have come in, and just the rest are still expected, in the same order.
pub spec fn has_let_in(afternoon: Afternoon, expected: [Latecomer]) -> Bool {
  afternoon.expected == expected.filter(latecomer => latecomer.at > afternoon.now)
    and every latecomer in expected {
      has_come(afternoon.gathering, latecomer.who) == (latecomer.at <= afternoon.now)
    }
}

// What has become of the guests, once those of these who are due have come in.
pub spec fn has_opened_gate(
  before: Gathering,
  expected: [Latecomer],
  now: Int,
  after: Gathering,
) -> Bool {
  after.guests.size >= before.guests.size
    and every i, guest in before.guests {
      is_displaced = any latecomer in expected {
        latecomer.at <= now and would_give_up(guest, latecomer.kept_seat)
      }

      has_only_moved(guest, after.guests[i])
        and after.guests[i].place == if is_displaced { Place.gone } else { guest.place }
    }
    and every i in before.guests.size..after.guests.size {
      has_just_come(after.guests[i], expected, now, after)
    }
}

// Whether this guest has finished, and is in the seat that was kept for a newcomer.
pub spec fn would_give_up(guest: Guest, kept_seat: Seat?) -> Bool {
  kept_seat is some(seat)
    and guest.place == :seated(seat)
    and guest.drunk.size == 3
    and guest.sipping_for <= 0
}

pub spec fn has_just_come(
  guest: Guest,
  expected: [Latecomer],
  now: Int,
  gathering: Gathering,
) -> Bool {
  any latecomer in expected {
    latecomer.who == guest.who
      and latecomer.at <= now
      and is_placed(guest, latecomer.kept_seat, gathering)
  }
}

// A newcomer is in the seat that was kept for them, unless someone else is still in it.
pub spec fn is_placed(guest: Guest, kept_seat: Seat?, gathering: Gathering) -> Bool {
  is_fresh(guest) and match kept_seat {
    some(seat) => guest.place == :seated(seat)
      or (guest.place is :gate and any other in gathering.guests { other.place == :seated(seat) })
    none => guest.place is :gate
  }
}

spec fn is_fresh(guest: Guest) -> Bool {
  guest.drunk.size == 0
    and guest.sipping_for == 0
    and guest.spare == guest.who.spare_minutes * sixths
}

// Only a plan changes anything about a guest who's still to come.
pub spec fn is_latecomer_after_move(before: Latecomer, move: Move, after: Latecomer) -> Bool {
  match move {
    :plan(:keep_seat(who, seat)) if who == before.who => after
      == Latecomer { ..before, kept_seat: seat }
    :plan(:keep_seat(_, seat)) if before.kept_seat == seat => after
      == Latecomer { ..before, kept_seat: none }
    :plan(:give_up_seat(who)) if who == before.who => after
      == Latecomer { ..before, kept_seat: none }
    :plan(:send_word(who, shift)) if who == before.who => after
        == Latecomer { ..before, at: after.at, was_asked: true }
      and after.at == new_time(before, shift)
    else => after == before
  }
}

spec fn new_time(latecomer: Latecomer, shift: Shift) -> Int {
  match shift {
    :sooner => latecomer.at - 10
    :later => latecomer.at + 10
  }
}

pub spec fn can_be_asked(afternoon: Afternoon, latecomer: Latecomer, shift: Shift) -> Bool {
  latecomer.at - afternoon.now >= 5
    and new_time(latecomer, shift) - afternoon.now >= 5
    and not latecomer.was_asked
    and afternoon.nephew.back_at <= afternoon.now
    and afternoon.nephew.errands_left > 0
}

pub spec fn is_nephew_after_move(before: Afternoon, move: Move, after: Nephew) -> Bool {
  if move is not :plan(:send_word(_, _)) { return after == before.nephew }
  after.errands_left == before.nephew.errands_left - 1 and after.back_at == before.now + 10
}
