// The rules of those who are still to come, and of their coming.
import ../afternoon { Afternoon, Arrival, Move }
import ../guest { Guest, Place, sixths }
import ../latecomer { Latecomer, Nephew, Shift }

// Those who are due have come in, and just the rest are expected, with nothing arranged. For anyone
// who's given two times, it's the earlier that counts.
pub spec fn has_begun_with(afternoon: Afternoon, arrivals: [Arrival]) -> Bool {
  expects_no_others = every latecomer in afternoon.expected {
    any arrival in arrivals { latecomer == Latecomer { who: arrival.who, at: arrival.at } }
  }

  is_soonest_first = every later in 0..afternoon.expected.size {
    every earlier in 0..later {
      afternoon.expected[earlier].at <= afternoon.expected[later].at
    }
  }

  expects_no_others and is_soonest_first and every arrival in arrivals {
    has_come = any guest in afternoon.gathering.guests { guest.who == arrival.who }
    has_come or any latecomer in afternoon.expected {
      latecomer.who == arrival.who and afternoon.now < latecomer.at <= arrival.at
    }
  }
}

pub spec fn is_there_at_the_start(guest: Guest, arrivals: [Arrival], start: Int) -> Bool {
  is_due = any arrival in arrivals { arrival.who == guest.who and arrival.at <= start }
  is_due and is_fresh(guest) and guest.place is :gate
}

// Those who are due have come in, and just the rest are still expected, in the same order.
pub spec fn has_let_in(afternoon: Afternoon, expected: [Latecomer]) -> Bool {
  afternoon.expected == expected.filter(latecomer => latecomer.at > afternoon.now)
    and every latecomer in expected {
      has_come = any guest in afternoon.gathering.guests { guest.who == latecomer.who }
      has_come == (latecomer.at <= afternoon.now)
    }
}

// They're in the seat that was kept for them, unless someone else is still in it.
pub spec fn has_just_come(guest: Guest, expected: [Latecomer], afternoon: Afternoon) -> Bool {
  is_fresh(guest) and any latecomer in expected {
    latecomer.who == guest.who and latecomer.at == afternoon.now and match latecomer.kept_seat {
      some(seat) => guest.place == :seated(seat)
        or (guest.place is :gate
          and any other in afternoon.gathering.guests { other.place == :seated(seat) })
      none => guest.place is :gate
    }
  }
}

spec fn is_fresh(guest: Guest) -> Bool {
  guest.drunk.size == 0
    and guest.sipping_for == 0
    and guest.spare == guest.who.spare_minutes * sixths
}

// Only a plan changes anything about a guest who's still to come.
pub spec fn is_latecomer_after_move(before: Latecomer, move: Move, after: Latecomer) -> Bool {
  match move {
    :plan(:keep_seat(who, seat)) if who == before.who => after
      == Latecomer { ..before, kept_seat: seat }
    :plan(:keep_seat(_, seat)) if before.kept_seat == seat => after
      == Latecomer { ..before, kept_seat: none }
    :plan(:give_up_seat(who)) if who == before.who => after
      == Latecomer { ..before, kept_seat: none }
    :plan(:send_word(who, shift)) if who == before.who => after
        == Latecomer { ..before, at: after.at, was_asked: true }
      and after.at == new_time(before, shift)
    else => after == before
  }
}

spec fn new_time(latecomer: Latecomer, shift: Shift) -> Int {
  match shift {
    :sooner => latecomer.at - 10
    :later => latecomer.at + 10
  }
}

pub spec fn can_be_asked(afternoon: Afternoon, latecomer: Latecomer, shift: Shift) -> Bool {
  latecomer.at - afternoon.now >= 5
    and new_time(latecomer, shift) - afternoon.now >= 5
    and not latecomer.was_asked
    and afternoon.nephew.back_at <= afternoon.now
    and afternoon.nephew.errands_left > 0
}

pub spec fn is_nephew_after_move(before: Afternoon, move: Move, after: Nephew) -> Bool {
  if move is not :plan(:send_word(_, _)) { return after == before.nephew }
  after.errands_left == before.nephew.errands_left - 1 and after.back_at == before.now + 10
}
