// A whole afternoon. It changes in just two ways: the host makes a move, or a minute passes.
import json { Json }
import ./bonds { Pair }
import ./gate { first_times, open_gate }
import ./gathering { Gathering }
import ./guest { Seat }
import ./latecomer { Latecomer, Nephew, Plan, Shift, errand_minutes, least_notice }
import ./laws/changes { is_a_minute_later, is_after_move }
import ./laws/glasses { keeps_hygiene }
import ./laws/guests { gives_way, has_waited_a_minute }
import ./laws/harms {
  changes_no_settled_time, cuts_no_sip_short, displaces_only_the_finished, gains_no_tea_by_waiting,
  gives_no_tenth_glass, gives_only_what_was_served, stretches_no_leaves, takes_back_no_served_tea,
  turns_out_nobody_owed_tea,
}
import ./laws/latecomers {
  has_begun_with, has_come, has_just_come, have_no_clash, is_soonest_first, is_there_at_the_start,
}
import ./laws/moves { is_allowed }
import ./neighbors { Neighbor }
import ./refusal { Refusal }
import ./tea_set { Chore, GlassIndex, TeaSet }

// Times are minutes since midnight.
pub const sunset = 19 * 60

pub data Arrival { who: Neighbor, at: Int }

pub type Move = chore(Chore) | seat(Neighbor, Seat) | serve(GlassIndex, Neighbor) | plan(Plan)
pub Move is Json

pub type Afternoon {
  pub readonly now: Int,
  // These stay in the order that the afternoon began with, whatever their times become.
  pub readonly expected: List<Latecomer>,
  pub readonly nephew: Nephew,
  pub readonly tea_set: TeaSet,
  pub readonly gathering: Gathering,
}
  // The bare numbers in these claims are meant, as laws/changes.stet explains.
  claim 0 <= @nephew.errands_left <= 3
  // Nobody is expected twice, and no seat is kept for two guests.
  claim have_no_clash(@expected)
  // Nobody who's expected is overdue, or has already come.
  claim every latecomer in @expected {
    latecomer.at > @now and not has_come(@gathering, latecomer.who)
  }
  // Apart from a move, all that a method may do is pass a minute, even one that's added later.
  claim every pub method except [make] {
    identical(self, old self) or is_a_minute_later(old self, self)
  }

pub fn Afternoon.new(start: Int, arrivals: [Arrival]) -> Afternoon {
  claim every pot in result.tea_set.pots { pot.rounds_brewed == 0 and pot.stage is :idle }
  claim every glass in result.tea_set.glasses { glass.state is :clean }
  claim every guest in result.gathering.guests { is_there_at_the_start(guest, arrivals, start) }
  claim every pair: Pair { result.gathering.bonds.minutes_talked(pair) == 0 }
  claim result.now == start and has_begun_with(result, arrivals)
  claim result.nephew.errands_left == 3 and result.nephew.back_at <= start

  var expected = first_times(arrivals.sorted_by(arrival => arrival.at)), gathering = Gathering()
  open_gate(edit gathering, edit expected, start)
  Afternoon {
    now: start,
    expected,
    nephew: Nephew { back_at: start },
    tea_set: TeaSet(),
    gathering,
  }
}

// The list, as the host reads it.
pub fn Afternoon.to_come(self) -> List<Latecomer> {
  claim is_permutation(result, @expected)

  // The next to come is first, and ties keep their order.
  claim is_soonest_first(result)
  claim keeps_ties(result, @expected, (one, other) => one.at < other.at)

  @expected.sorted_by(latecomer => latecomer.at)
}

pub fn Afternoon.is_nephew_out(self) -> Bool { @now < @nephew.back_at }

// Why word can't be sent, if it can't. The one reason that waiting would cure comes last.
pub fn Afternoon.objection(self, latecomer: Latecomer, shift: Shift) -> Refusal? {
  if @nephew.errands_left == 0 { return :no_errands_left }
  if latecomer.was_asked { return :already_asked }
  if latecomer.at < @now + least_notice { return :nearly_here }
  if latecomer.time_if_asked(shift) < @now + least_notice { return :too_soon }
  if @is_nephew_out() { :nephew_is_out } else { none }
}

pub fn Afternoon.kept_for(self, seat: Seat) -> Neighbor? {
  claim every who: Neighbor {
    (result == who)
      == any latecomer in @expected { latecomer.who == who and latecomer.kept_seat == seat }
  }

  @expected.first_where(latecomer => latecomer.kept_seat == seat)?.who
}

pub fn Afternoon.is_over(self) -> Bool {
  spec has_emptied = every guest in @gathering.guests { guest.place is :gone }
  claim result == (@now >= sunset or (@expected.size == 0 and has_emptied))

  @now >= sunset or (@expected.is_empty() and not @gathering.guests.any(guest => guest.is_here()))
}

// Whether anyone who's here, or still to come, has a glass left to drink.
pub fn Afternoon.needs_more_tea(self) -> Bool {
  not @expected.is_empty()
    or @gathering.guests.any(guest => guest.is_here() and not guest.has_had_all_three())
}

pub fn Afternoon.make(edit self, move: Move) {
  // The whole rule: which moves are accepted, and all that one does.
  claim succeeds == (not (old self).is_over() and is_allowed(old self, move))
  claim if fails { identical(self, old self) } else { is_after_move(old self, move, self) }

  // Whatever that rule says, a move does no harm to the tea.
  spec chore_done = if move is :chore(chore) { some(chore) } else { none }
  claim keeps_hygiene(old @tea_set, @tea_set, chore_done)
  claim move is :chore(_) or identical(@tea_set.pots, old @tea_set.pots)
  claim stretches_no_leaves(old @tea_set, move, @tea_set, was_refused: fails)
  claim gives_no_tenth_glass(old @tea_set, move, @tea_set)
  claim if succeeds { takes_back_no_served_tea(old @tea_set, move, @tea_set) }

  // Nor does it harm the guests, whether they're here or still to come.
  claim @gathering.guests.size == old @gathering.guests.size
  claim gives_only_what_was_served(old self, move, self)
  claim cuts_no_sip_short(old @gathering, @gathering)
  claim turns_out_nobody_owed_tea(old @gathering, @gathering)
  claim changes_no_settled_time(old self, self)

  // Only the clock ends an afternoon, which is when the page records its score.
  claim @is_over() == (old self).is_over()

  if @is_over() { fail Refusal.afternoon_over }
  match move {
    :chore(chore) => @tea_set.work(chore)
    :seat(who, seat) => @gathering.seat(who, seat)
    :serve(glass, who) => {
      tea = @tea_set.glasses[glass].tea() else fail Refusal.nothing_to_serve
      @gathering.serve(who, tea)
      @tea_set.hand_over(glass)
    }
    :plan(plan) => @arrange(plan)
  }
}

fn Afternoon.index_of(self, who: Neighbor) -> Int {
  @expected.find_where(latecomer => latecomer.who == who) else fail Refusal.not_expected
}

fn Afternoon.arrange(edit self, plan: Plan) {
  match plan {
    :keep_seat(who, seat) => {
      index = @index_of(who)
      for edit other in @expected {
        if other.kept_seat == seat { other.kept_seat = none }
      }

      @expected[index].kept_seat = seat
    }
    :give_up_seat(who) => {
      index = @index_of(who)
      @expected[index].kept_seat = none
    }
    :send_word(who, shift) => {
      index = @index_of(who)
      asked = @expected[index]
      if @objection(asked, shift) is some(refusal) { fail refusal }
      @expected[index] = Latecomer { ..asked, at: asked.time_if_asked(shift), was_asked: true }
      @nephew = Nephew { errands_left: @nephew.errands_left - 1, back_at: @now + errand_minutes }
    }
  }
}

pub fn Afternoon.pass_minute(edit self) {
  // The whole rule: all that a minute does, to those who were here and to those who come in it.
  claim if (old self).is_over() { identical(self, old self) }
  claim if not (old self).is_over() { is_a_minute_later(old self, self) }
  claim every i in old @gathering.guests.size..@gathering.guests.size {
    has_just_come(@gathering.guests[i], old @expected, @now, @gathering)
  }

  // Whatever that rule says, a minute does no harm to the tea.
  claim if not (old self).is_over() { keeps_hygiene(old @tea_set, @tea_set, none) }
  claim gains_no_tea_by_waiting(old @tea_set, @tea_set)

  // Nor does it harm the guests, who wait just as long as their tags say.
  claim displaces_only_the_finished(old @gathering, @gathering)
  claim if not (old self).is_over() {
    @gathering.guests.size >= old @gathering.guests.size
      and every i, guest in old @gathering.guests {
        has_waited_a_minute(old @gathering, guest, @gathering.guests[i])
          or gives_way(old self, guest)
      }
  }

  if @is_over() { return }
  @now += 1
  @tea_set.pass_minute()
  @gathering.pass_minute()
  open_gate(edit @gathering, edit @expected, @now)
}

pub fn clock_time(minute: Int) -> Text { "{minute / 60}:{(minute % 60).zero_pad(2)}" }

expect clock_time(sunset - 55) == "18:05"
