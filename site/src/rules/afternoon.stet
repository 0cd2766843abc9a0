// A whole afternoon. It changes in just two ways: the host makes a move, or a minute passes.
import json { Json }
import ./bonds { Pair }
import ./gathering { Gathering, has_waited_a_minute }
import ./guest { Seat }
import ./laws/changes { has_let_in, is_a_minute_later, is_after_move }
import ./laws/guests { has_just_come }
import ./laws/leaves { glasses_to_give }
import ./laws/moves { is_allowed }
import ./neighbors { Neighbor }
import ./refusal { Refusal }
import ./tea_set { Chore, GlassIndex, TeaSet, keeps_hygiene }

// Times are minutes since midnight.
pub const sunset = 19 * 60

pub data Arrival { who: Neighbor, at: Int }

pub type Move = chore(Chore) | seat(Neighbor, Seat) | serve(GlassIndex, Neighbor)
pub Move is Json

pub type Afternoon {
  pub readonly now: Int,
  pub readonly expected: List<Arrival>,
  pub readonly tea_set: TeaSet,
  pub readonly gathering: Gathering,
}
  // The next to come is first in the list.
  claim every later in 0..@expected.size {
    every earlier in 0..later { @expected[earlier].at <= @expected[later].at }
  }
  // Apart from a move, all that a method may do is pass a minute, even one that's added later.
  claim every pub method except [make] {
    identical(self, old self) or is_a_minute_later(old self, self)
  }

pub fn Afternoon.new(start: Int, arrivals: [Arrival]) -> Afternoon {
  claim every pot in result.tea_set.pots { pot.rounds_brewed == 0 and pot.stage is :idle }
  claim every glass in result.tea_set.glasses { glass.state is :clean }
  claim every guest in result.gathering.guests { has_just_come(guest, arrivals, start) }
  claim every pair: Pair { result.gathering.bonds.minutes_talked(pair) == 0 }
  claim result.now == start and has_let_in(result, arrivals)

  expected = arrivals.sorted_by(arrival => arrival.at)
  var afternoon = Afternoon { now: start, expected, tea_set: TeaSet(), gathering: Gathering() }
  afternoon.open_gate()
  afternoon
}

fn Afternoon.open_gate(edit self) {
  claim has_let_in(self, old @expected)
  claim identical(@gathering.bonds, old @gathering.bonds)

  while @expected.first() is some(arrival) and arrival.at <= @now {
    @gathering.welcome(@expected.remove(0).who)
  }
}

pub fn Afternoon.is_over(self) -> Bool {
  spec has_emptied = every guest in @gathering.guests { guest.place is :gone }
  claim result == (@now >= sunset or (@expected.size == 0 and has_emptied))

  @now >= sunset or (@expected.is_empty() and not @gathering.guests.any(guest => guest.is_here()))
}

// Whether anyone who's here, or still to come, has a glass left to drink.
pub fn Afternoon.needs_more_tea(self) -> Bool {
  not @expected.is_empty()
    or @gathering.guests.any(guest => guest.is_here() and not guest.has_had_all_three())
}

pub fn Afternoon.make(edit self, move: Move) {
  spec guests_before = old @gathering.guests
  spec chore_done = if move is :chore(chore) { some(chore) } else { none }
  claim succeeds == (not (old self).is_over() and is_allowed(old self, move))
  claim if fails { identical(self, old self) } else { is_after_move(old self, move, self) }
  claim keeps_hygiene(old @tea_set, @tea_set, chore_done)
  claim move is :chore(_) or identical(@tea_set.pots, old @tea_set.pots)
  claim @gathering.guests.size == guests_before.size

  // Only the clock ends an afternoon, which is when the page records its score.
  claim @is_over() == (old self).is_over()

  // Short of changing the leaves, no move gets more tea out of them, and each pour uses up a glass.
  claim every i, pot in old @tea_set.pots {
    used_up = glasses_to_give(pot) - glasses_to_give(@tea_set.pots[i])
    match move {
      :chore(:change_leaves(changed)) if changed == i => true
      :chore(:pour(poured, _)) if poured == i => fails or used_up == 1
      else => used_up >= 0
    }
  }

  // Nothing that the host does cuts a sip short, or sends someone home in the middle of one.
  claim every i, guest in guests_before {
    if guest.sipping_for > 0 and guest.place is :seated(_) {
      @gathering.guests[i].sipping_for == guest.sipping_for
        and @gathering.guests[i].place is :seated(_)
    }
  }

  // A guest drinks only what was in the glass that they're handed, and that glass leaves the tray.
  claim every i, guest in guests_before {
    @gathering.guests[i].drunk == guest.drunk
      or (move is :serve(glass, who)
        and who == guest.who
        and (old @tea_set).glasses[glass].tea() is some(tea)
        and @gathering.guests[i].drunk == guest.drunk + [tea.round]
        and @tea_set.glasses[glass].state is :with_guest(_))
  }

  // Nothing that the host does turns out a guest who's still owed tea.
  claim every i, guest in guests_before {
    guest.has_had_all_three() or @gathering.guests[i].is_here() == guest.is_here()
  }

  if @is_over() { fail Refusal.afternoon_over }
  match move {
    :chore(chore) => @tea_set.work(chore)
    :seat(who, seat) => @gathering.seat(who, seat)
    :serve(glass, who) => {
      tea = @tea_set.glasses[glass].tea() else fail Refusal.nothing_to_serve
      @gathering.serve(who, tea)
      @tea_set.hand_over(glass)
    }
  }
}

pub fn Afternoon.pass_minute(edit self) {
  claim if (old self).is_over() { identical(self, old self) }
  claim if not (old self).is_over() { is_a_minute_later(old self, self) }
  claim if not (old self).is_over() {
    keeps_hygiene(old @tea_set, @tea_set, none)
      and @gathering.guests.size >= old @gathering.guests.size
      and every i, guest in old @gathering.guests {
        has_waited_a_minute(old @gathering, guest, @gathering.guests[i])
      }
  }

  claim (old self).is_over() or has_let_in(self, old @expected)
  claim every i in old @gathering.guests.size..@gathering.guests.size {
    has_just_come(@gathering.guests[i], old @expected, @now)
  }

  // Waiting never gets more tea out of a set of leaves.
  claim every i, pot in old @tea_set.pots {
    glasses_to_give(@tea_set.pots[i]) <= glasses_to_give(pot)
  }

  if @is_over() { return }
  @now += 1
  @tea_set.pass_minute()
  @gathering.pass_minute()
  @open_gate()
}

pub fn clock_time(minute: Int) -> Text { "{minute / 60}:{(minute % 60).zero_pad(2)}" }

expect clock_time(sunset - 55) == "18:05"
