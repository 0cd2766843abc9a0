// What an old hand would do next. It's sensible and not perfect, since it can't see who's coming.
import ./afternoon { Afternoon, Move }
import ./gathering { Gathering }
import ./guest { Guest, Seat, all_seats }
import ./pot { Pot, glasses_per_round }
import ./tea { Round }
import ./tea_set { Chore, PotIndex, TeaSet }
import ./neighbors { Neighbor }

pub fn advise(afternoon: Afternoon) -> Move? {
  // A kept seat is advised only for a guest at the gate who has no other.
  claim if result is some(:seat(who, seat)) and afternoon.kept_for(seat) is not none {
    (any guest in afternoon.gathering.guests { guest.who == who and guest.place is :gate })
      and every other: Seat {
        afternoon.kept_for(other) is not none or afternoon.gathering.if_seated(who, other) is none
      }
  }

  claim result is not some(:chore(:pour_back(_)))

  if afternoon.is_over() or not afternoon.needs_more_tea() { return none }
  (set, gathering) = (afternoon.tea_set, afternoon.gathering)
  thirsty = gathering.guests
    .filter(guest => guest.is_here() and not guest.has_had_all_three())
    .sorted_by(guest => gathering.patience(guest))

  open_seats = all_seats.filter(seat => afternoon.kept_for(seat) is none)
  prove every seat: Seat {
    all_seats[seat] == seat and open_seats.has(seat) == (afternoon.kept_for(seat) is none)
  }

  if seating(gathering, open_seats) is some(move) { return move }
  if serving(set, thirsty) is some(move) { return move }
  if reseating(gathering, thirsty, open_seats) is some(move) { return move }
  chores = [sweetening(set), pouring(set, thirsty), brewing(set, thirsty), rinsing(set)]
  :chore(try chores.filter_map(chore => chore).first())
}

// The open seats are those that aren't kept. A kept one is only for a guest who has no other.
fn seating(gathering: Gathering, open_seats: [Seat]) -> Move? {
  who = (try gathering.at_gate().first()).who
  (seat, _) = best_seat(gathering, who, open_seats) else try best_seat(gathering, who, all_seats)
  :seat(who, seat)
}

// Moves a guest who has nobody to talk to, if a free seat would give them someone.
fn reseating(gathering: Gathering, thirsty: [Guest], open_seats: [Seat]) -> Move? {
  free_seats = open_seats.filter(seat => gathering.guest_in(seat) is none)
  for guest in thirsty {
    if gathering.conversations(guest) > 0 { continue }
    (seat, company) = try best_seat(gathering, guest.who, free_seats)
    if company > 0 { return :seat(guest.who, seat) }
  }

  none
}

// The seat that gives this guest the most people to talk to, and how many that is.
fn best_seat(gathering: Gathering, who: Neighbor, seats: [Seat]) -> (Seat, Int)? {
  claim if result is some((seat, _)) { seats.has(seat) }
  claim if result is none {
    every seat in seats { gathering.if_seated(who, seat) is none }
  }

  seats
    .filter_map(seat => (seat, Int((try gathering.if_seated(who, seat)).company_of(who).size)))
    .max_by(((seat, company)) => (company, -seat))
}

fn serving(set: TeaSet, thirsty: [Guest]) -> Move? {
  for guest in thirsty {
    if guest.seat() is none or guest.is_sipping() { continue }
    if guest.next_round() is some(round) and set.glass_of(round) is some(glass) {
      return :serve(glass, guest.who)
    }
  }

  none
}

fn sweetening(set: TeaSet) -> Chore? { :sweeten(try set.pots.find_where(pot => pot.has_boiled())) }

fn rinsing(set: TeaSet) -> Chore? { :rinse(try set.used_glass()) }

fn pouring(set: TeaSet, thirsty: [Guest]) -> Chore? {
  if set.clean_glass() is none { return none }
  seated = thirsty.filter(guest => guest.seat() is not none)
  for round in seated.filter_map(guest => guest.next_round()) {
    if wanted(seated, round) <= on_tray(set, round) { continue }
    if set.pots.find_where(pot => pot.stage is :sweetened(tea, _) and tea.round == round)
        is some(index) {
      return :pour(index, :thick)
    }
  }

  none
}

// Later rounds come first, so that leaves which someone still needs aren't thrown away.
fn brewing(set: TeaSet, thirsty: [Guest]) -> Chore? {
  if set.free_burner() is none { return none }
  for round in reverse Round.all {
    if wanted(thirsty, round) <= on_tray(set, round) + in_pots(set, round) { continue }
    nearest = try set.pots.min_by(
      pot => (
        brews_until(pot, round),
        is_needed(pot, thirsty),
        rounds_wasted(pot, round),
        pot.glasses_left(),
      )
    )
    if is_needed(nearest, thirsty) { continue }
    index: PotIndex = try set.pots.find(nearest)
    if nearest.glasses_left() > 0 { return :tip_out(index) }
    return if nearest.rounds_brewed < round.number { :brew(index) } else { :change_leaves(index) }
  }

  none
}

fn wanted(guests: [Guest], round: Round) -> Int {
  guests.count(guest => guest.next_round() == round)
}

fn on_tray(set: TeaSet, round: Round) -> Int {
  set.glasses.count(glass => glass.tea()?.round == round)
}

fn in_pots(set: TeaSet, round: Round) -> Int {
  set.pots
    .filter(pot => pot.rounds_brewed == round.number)
    .sum(pot => if pot.burner() is none { pot.glasses_left() } else { glasses_per_round })
}

fn is_needed(pot: Pot, thirsty: [Guest]) -> Bool {
  match pot.stage {
    :idle => false
    :brewing(_, _, _) => true
    :sweetened(tea, _) => wanted(thirsty, tea.round) > 0
  }
}

// Leaves that are already past a round have to be changed before the pot can give it again.
fn brews_until(pot: Pot, round: Round) -> Int {
  if pot.rounds_brewed < round.number { round.number - pot.rounds_brewed } else { round.number }
}

fn rounds_wasted(pot: Pot, round: Round) -> Int {
  if pot.rounds_brewed < round.number { 0 } else { 3 - pot.rounds_brewed }
}
