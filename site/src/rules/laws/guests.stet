// The rules of the guests, as all that a move or a minute may do to one guest.
import ../afternoon { Afternoon, Move }
import ../gathering { Gathering }
import ../glass { sipping_minutes }
import ../guest { Guest, Place, Seat, sixths }
import ../neighbors { Neighbor }
import ../tea { Tea, stewing_penalty }

// Only a glass changes a guest's spare time or sipping, and only a seating changes their place.
pub spec fn is_guest_after_move(
  afternoon: Afternoon,
  before: Guest,
  move: Move,
  after: Guest,
) -> Bool {
  match move {
    :serve(glass, who) if who == before.who => {
      served = afternoon.tea_set.glasses[glass]
      served.state is :full(tea, _) and has_been_served(before, tea, after)
    }
    :seat(who, seat) if who == before.who =>
      has_only_moved(before, after) and after.place == :seated(seat)
    :seat(who, seat) if before.place == :seated(seat) =>
      has_only_moved(before, after) and has_made_way_for(afternoon.gathering, who, after)
    else => after == before
  }
}

spec fn has_been_served(before: Guest, tea: Tea, after: Guest) -> Bool {
  kept = if tea.round is :third { 0 } else { before.spare }
  earned = tea.foam.minutes - (if tea.is_stewed { stewing_penalty } else { 0 })
  after.who == before.who
    and after.place == before.place
    and after.drunk == before.drunk + [tea.round]
    and after.sipping_for == sipping_minutes
    and after.spare == kept + earned * sixths
}

pub spec fn has_only_moved(before: Guest, after: Guest) -> Bool {
  after.who == before.who
    and after.drunk == before.drunk
    and after.sipping_for == before.sipping_for
    and after.spare == before.spare
}

// A guest whose seat is taken gets the mover's seat, or goes home if the mover had none.
spec fn has_made_way_for(gathering: Gathering, who: Neighbor, after: Guest) -> Bool {
  any mover in gathering.guests {
    mover.who == who and after.place == if mover.place is :gate { Place.gone } else { mover.place }
  }
}

// A minute is taken from a guest's sip, or else from their spare time, of which company saves some.
pub spec fn is_guest_a_minute_later(afternoon: Afternoon, before: Guest, after: Guest) -> Bool {
  if before.place is :gone { return after == before }
  (gathering, is_sipping) = (afternoon.gathering, before.sipping_for > 0)
  goes_home = (not is_sipping and after.spare <= 0) or gives_way(afternoon, before)
  company = if before.place is :seated(seat) { company_at(gathering, before.who, seat) } else { 0 }
  after.who == before.who
    and after.drunk == before.drunk
    and after.sipping_for == before.sipping_for - (if is_sipping { 1 } else { 0 })
    and after.spare == before.spare - (if is_sipping { 0 } else { sixths / (1 + company) })
    and after.place == if goes_home { Place.gone } else { before.place }
}

// The same in the minutes that a guest's tag shows, so this calls the game's own `patience`.
pub spec fn has_waited_a_minute(gathering: Gathering, before: Guest, after: Guest) -> Bool {
  gives_up = not before.is_sipping() and gathering.patience(before) <= 1
  is_waiting = before.is_here() and not before.is_sipping()
  company = gathering.conversations(before)
  (not is_waiting or after.patience(company) == before.patience(company) - 1)
    and after.who == before.who
    and after.drunk == before.drunk
    and after.place == if gives_up { Place.gone } else { before.place }
}

// Whether this guest has just gone home short of three glasses.
pub spec fn has_given_up(before: Gathering, guest: Guest) -> Bool {
  guest.place is :gone
    and guest.drunk.size < 3
    and any earlier in before.guests { earlier.who == guest.who and earlier.place is not :gone }
}

// Whether this guest will have finished all three in a minute, when someone comes for their seat.
pub spec fn gives_way(afternoon: Afternoon, guest: Guest) -> Bool {
  guest.drunk.size == 3
    and guest.sipping_for <= 1
    and guest.place is :seated(seat)
    and any latecomer in afternoon.expected {
      latecomer.kept_seat == seat and latecomer.at == afternoon.now + 1
    }
}

// On how many sides of this seat there's someone who shares a topic with this neighbor.
pub spec fn company_at(gathering: Gathering, who: Neighbor, seat: Seat) -> Int {
  [seat - 1, seat + 1].count(beside => has_company_in(gathering, who, seat, beside))
}

spec fn has_company_in(gathering: Gathering, who: Neighbor, own: Seat, beside: Int) -> Bool {
  (own <= 3) == (beside <= 3) and any other in gathering.guests {
    other.place is :seated(theirs) and theirs == beside and share_a_topic(who, other.who)
  }
}

// `side` is -1 for the guest's left and 1 for their right.
pub spec fn talks_to(guest: Guest, side: Int, other: Guest) -> Bool {
  guest.place is :seated(own)
    and other.place is :seated(theirs)
    and theirs == own + side
    and (own <= 3) == (theirs <= 3)
    and share_a_topic(guest.who, other.who)
}

spec fn share_a_topic(a: Neighbor, b: Neighbor) -> Bool {
  a.topic == b.topic
    or a.topic == b.other_topic
    or a.other_topic == b.topic
    or a.other_topic == b.other_topic
}
