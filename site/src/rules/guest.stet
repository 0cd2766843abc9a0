// One neighbor's visit: what they've drunk, and how long they're willing to wait for more.
import ./glass { sipping_minutes }
import ./neighbors { Neighbor }
import ./refusal { Refusal }
import ./tea { Round, Tea, round_after }

pub const seat_count = 8

// Spare time is counted in sixths of a minute, so that a half and a third of one are exact.
pub const sixths = 6

pub type Seat = Int where 0 <= it < seat_count
pub type Place = gate | seated(Seat) | gone

pub const all_seats: List<Seat> = [0, 1, 2, 3, 4, 5, 6, 7]

// How many of the people beside a guest share a topic with them.
pub type Conversations = Int where 0 <= it <= 2

pub type Guest {
  pub readonly who: Neighbor,
  pub readonly place: Place = :gate,
  pub readonly drunk: List<Round> = [],
  pub readonly sipping_for: Int = 0,
  pub readonly spare: Int,
}
  // Each guest receives the rounds in order, and none of them twice.
  claim @drunk.size <= 3
  claim every i, round in @drunk { round.number == i + 1 }

pub fn Guest.new(who: Neighbor) -> Guest { Guest { who, spare: who.spare_minutes * sixths } }

pub fn Guest.is_here(self) -> Bool { @place is not :gone }

pub fn Guest.seat(self) -> Seat? {
  if @place is :seated(seat) { seat } else { none }
}

pub fn Guest.next_round(self) -> Round? { round_after(@drunk.size) }

pub fn Guest.has_had_all_three(self) -> Bool { @drunk.size == 3 }

pub fn Guest.is_sipping(self) -> Bool { @sipping_for > 0 }

// One conversation makes a guest's spare time last twice as long, and two make it last three times
// as long.
table cost_of_a_minute(conversations: Conversations) -> Int {
  0    => 6
  1    => 3
  else => 2
}

// How many minutes they'll go on waiting with empty hands, if their company stays as it is.
pub fn Guest.patience(self, conversations: Conversations) -> Int {
  claim (result - 1) * sixths < @spare * (1 + conversations) <= result * sixths

  @spare.ceil_div(cost_of_a_minute(conversations))
}

pub proof fn company_never_shortens_a_wait(
  guest: Guest,
  fewer: Conversations,
  more: Conversations,
) {
  claim if guest.spare >= 0 and fewer <= more { guest.patience(fewer) <= guest.patience(more) }
}

pub fn Guest.go_to(edit self, place: Place) { @place = place }

pub fn Guest.drink(edit self, tea: Tea) {
  claim succeeds
    == (old @place is :seated(_)
      and old @sipping_for <= 0
      and tea.round.number == old @drunk.size + 1)
  claim if fails { identical(self, old self) } else { @drunk == old @drunk + [tea.round] }

  if @place is :gone { fail Refusal.not_here }
  if @place is :gate { fail Refusal.not_seated }
  if @has_had_all_three() { fail Refusal.had_all_three }
  if @is_sipping() { fail Refusal.still_sipping }
  if @next_round() != tea.round { fail Refusal.out_of_order }

  // After the third glass there's nothing to wait for, so they linger only as long as it earned.
  if tea.round == :third { @spare = 0 }
  @spare += tea.minutes_earned() * sixths
  @sipping_for = sipping_minutes
  @drunk.push(tea.round)
}

pub fn Guest.pass_minute(edit self, conversations: Conversations) {
  spec gives_up = not (old self).is_sipping() and (old self).patience(conversations) <= 1
  claim @place == if gives_up { Place.gone } else { old @place }
  claim if (old self).is_here() and not (old self).is_sipping() {
    @patience(conversations) == (old self).patience(conversations) - 1
  }

  if not @is_here() { return }
  if @is_sipping() {
    @sipping_for -= 1
    return
  }

  @spare -= cost_of_a_minute(conversations)
  if @spare <= 0 { @place = :gone }
}
