// Everyone who has come through the gate, where they sit, and who they talk to.
import ./bonds { Bonds, Pair }
import ./guest { Conversations, Guest, Place, Seat, all_seats, seat_count }
import ./laws/friends { are_talking_at, have_talked_a_minute }
import ./laws/guests { company_at, has_only_moved, has_waited_a_minute }
import ./laws/latecomers { has_come, is_placed, would_give_up }
import ./neighbors { Neighbor, Topic, common_topic }
import ./refusal { Refusal }
import ./tea { Tea }

pub const seats_per_bench = 4

pub type Gathering { pub readonly guests: List<Guest> = [], pub readonly bonds: Bonds }
  // Nobody comes twice, so nobody can start the rounds again as a new guest.
  claim every a in 0..@guests.size {
    every b in 0..@guests.size { a == b or @guests[a].who != @guests[b].who }
  }
  // No two guests share a seat.
  claim every a in 0..@guests.size {
    every b in 0..@guests.size {
      a == b or @guests[a].seat() is none or @guests[a].seat() != @guests[b].seat()
    }
  }

pub fn Gathering.new() -> Gathering { Gathering { bonds: Bonds() } }

// The gate stands between the two benches, and nobody talks across it.
pub fn are_side_by_side(a: Seat, b: Seat) -> Bool {
  (a - b).abs() == 1 and a / seats_per_bench == b / seats_per_bench
}

pub fn Gathering.guest(self, who: Neighbor) -> Guest? {
  @guests.first_where(guest => guest.who == who)
}

pub fn Gathering.guest_in(self, seat: Seat) -> Guest? {
  @guests.first_where(guest => guest.seat() == seat)
}

pub fn Gathering.at_gate(self) -> List<Guest> { @guests.filter(guest => guest.place is :gate) }

pub fn Gathering.finished(self) -> List<Guest> {
  @guests.filter(guest => guest.has_had_all_three())
}

// The conversation between this seat and the next one to its right, if there is one.
pub fn Gathering.talk_after(self, seat: Int) -> Pair? {
  claim every pair: Pair { (result == pair) == are_talking_at(self, seat, pair) }

  (left, right) = (try Seat.of(seat), try Seat.of(seat + 1))
  if not are_side_by_side(left, right) { return none }
  (a, b) = (try @guest_in(left), try @guest_in(right))
  Pair(a.who, b.who, try common_topic(a.who, b.who))
}

pub fn Gathering.conversations(self, guest: Guest) -> Conversations {
  claim if guest.seat() is none { result == 0 }
  claim if @guests.has(guest) and guest.seat() is some(own) {
    result == company_at(self, guest.who, own)
  }

  seat = guest.seat() else return 0
  [seat - 1, seat].count(left => @talk_after(left) is not none)
}

pub fn Gathering.patience(self, guest: Guest) -> Int { guest.patience(@conversations(guest)) }

// Someone who has already come today doesn't get a second visit.
pub fn Gathering.welcome(edit self, who: Neighbor) {
  if @guests.all(guest => guest.who != who) { @guests.push(Guest(who)) }
}

fn Gathering.index_of(self, who: Neighbor) -> Int {
  @guests.find_where(guest => guest.who == who and guest.is_here()) else fail Refusal.not_here
}

// Two seated guests swap places. Someone from the gate can take a seat that's in use only if its
// guest has finished, and that guest then goes home.
pub fn Gathering.seat(edit self, who: Neighbor, seat: Seat) {
  mover = @index_of(who)
  from = @guests[mover].place
  if @guests.find_where(guest => guest.seat() == seat) is some(sitter) {
    has_finished = @guests[sitter].has_had_all_three() and not @guests[sitter].is_sipping()
    if from is :gate and not has_finished { fail Refusal.seat_taken }
    @guests[sitter].go_to(if from is :gate { :gone } else { from })
  }

  @guests[mover].go_to(:seated(seat))
}

// A newcomer takes the seat that was kept for them, just as if the host had seated them. If that
// would have been refused, they wait at the gate.
pub fn Gathering.let_in(edit self, who: Neighbor, kept_seat: Seat?) {
  proved require not has_come(self, who)
  claim identical(@bonds, old @bonds) and @guests.size == old @guests.size + 1
  claim every i, guest in old @guests {
    has_only_moved(guest, @guests[i])
      and @guests[i].place == if would_give_up(guest, kept_seat) { Place.gone } else { guest.place }
  }

  claim @guests[old @guests.size].who == who
    and is_placed(@guests[old @guests.size], kept_seat, self)

  @welcome(who)
  if kept_seat is some(seat) {
    @seat(who, seat) catch _ {}
  }
}

pub fn Gathering.serve(edit self, who: Neighbor, tea: Tea) {
  index = @index_of(who)
  @guests[index].drink(tea)
}

pub fn Gathering.pass_minute(edit self) {
  claim @guests.size == old @guests.size
  claim have_talked_a_minute(old self, self)

  // A guest leaves exactly when their spare time, stretched by the company beside them, runs out.
  claim every i, guest in old @guests { has_waited_a_minute(old self, guest, @guests[i]) }

  // Everyone's company is read before anyone leaves, so the order of the list doesn't matter.
  later = @guests.map(guest => @a_minute_later(guest))
  for seat in 0..seat_count {
    invariant every pair: Pair {
      is_counted = any earlier in 0..seat { are_talking_at(old self, earlier, pair) }
      @bonds.minutes_talked(pair)
        == (old @bonds).minutes_talked(pair) + (if is_counted { 1 } else { 0 })
    }

    if @talk_after(seat) is some(pair) { @bonds.talk_for_a_minute(pair) }
  }

  @guests = later
}

fn Gathering.a_minute_later(self, guest: Guest) -> Guest {
  var later = guest
  later.pass_minute(@conversations(guest))
  later
}

// How things would stand if this guest took this seat, or none if they can't.
pub fn Gathering.if_seated(self, who: Neighbor, seat: Seat) -> Gathering? {
  var imagined = self
  imagined.seat(who, seat) catch _ { return none }
  imagined
}

// What a newcomer would talk about in this seat, with whoever is on each side of it now.
pub fn Gathering.topics_beside(self, who: Neighbor, seat: Seat) -> List<Topic> {
  all_seats
    .filter(other => are_side_by_side(seat, other))
    .filter_map(other => common_topic(who, (try @guest_in(other)).who))
}

// How long they'd wait there.
pub fn Gathering.forecast(self, who: Neighbor, seat: Seat) -> Int {
  claim result == who.spare_minutes * (1 + company_at(self, who, seat))

  Guest(who).patience(@topics_beside(who, seat).size)
}

// The people that this guest is talking to.
pub fn Gathering.company_of(self, who: Neighbor) -> List<Neighbor> {
  seat = @guest(who)?.seat() else return []
  [seat - 1, seat].filter_map(left => @talk_after(left)?.partner_of(who))
}
