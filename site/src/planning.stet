// The list of who's still to come. It stands aside while a seat is chosen, but is still open.
import ./hand
import ./rules/neighbors { Neighbor }
import ./tending

pub type Stage = closed | reading | choosing_seat(Neighbor)

pub var stage = Stage.closed

pub live is_open = @stage is not :closed

// The host puts everything down to look at the list, so no tea leaves a pot that's being poured.
// This is also the way back from choosing a seat.
pub fn open_list() {
  tending.cancel_pour()
  hand.put_down()
  @stage = :reading
}

pub fn choose_seat_for(who: Neighbor) { @stage = :choosing_seat(who) }

pub fn close_list() { @stage = :closed }
