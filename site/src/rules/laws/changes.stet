// All that a move or a minute does to an afternoon. Start here, and then read moves.stet for which
// moves are accepted, and harms.stet for what must never happen.
//
// This folder states the rules for the claims, and never runs. It works each rule out for itself,
// and mustn't be merged with the game's code, or one slip would change both. Only the harms,
// `has_waited_a_minute` and `is_hygienic_step` borrow any of the game's logic. Those are second
// opinions, and the two laws in this file don't rest on them.
//
// For that reason too, a claim has a bare number where the game has a name, here and elsewhere. A
// wrong constant then breaks a proof. These numbers are:
//
//    3  the rounds in a set of leaves, the glasses in a round, the nephew's errands, the pieces of
//       news that a laptop shows, and the last seat of the left bench
//    5  the minutes of notice that an errand needs, and the beats in a piece's turn
//    9  the glasses in a set of leaves
//   10  the minutes that an errand takes, and that it moves a guest's time by
//
// Where a claim uses the game's own name, such as `sipping_minutes`, that number is only tested.
import ../afternoon { Afternoon, Move }
import ./friends { have_talked_a_minute }
import ./glasses { is_glass_a_minute_later, is_glass_after_move }
import ./guests { is_guest_a_minute_later, is_guest_after_move }
import ./latecomers { has_let_in, is_latecomer_after_move, is_nephew_after_move }
import ./leaves { is_pot_a_minute_later, is_pot_after_move }

pub spec fn is_after_move(before: Afternoon, move: Move, after: Afternoon) -> Bool {
  (set, guests) = (after.tea_set, after.gathering.guests)
  after.now == before.now
    and after.expected.size == before.expected.size
    and every i, latecomer in before.expected {
      is_latecomer_after_move(latecomer, move, after.expected[i])
    }
    and is_nephew_after_move(before, move, after.nephew)
    and every i, pot in set.pots { is_pot_after_move(before.tea_set, i, move, pot) }
    and every i, glass in set.glasses { is_glass_after_move(before.tea_set, i, move, glass) }
    and identical(after.gathering.bonds, before.gathering.bonds)
    and guests.size == before.gathering.guests.size
    and every i, guest in before.gathering.guests {
      is_guest_after_move(before, guest, move, guests[i])
    }
}

pub spec fn is_a_minute_later(before: Afternoon, after: Afternoon) -> Bool {
  (set, guests) = (after.tea_set, after.gathering.guests)
  after.now == before.now + 1
    and every i, pot in before.tea_set.pots { is_pot_a_minute_later(pot, set.pots[i]) }
    and every i, glass in before.tea_set.glasses { is_glass_a_minute_later(glass, set.glasses[i]) }
    and has_let_in(after, before.expected)
    and after.nephew == before.nephew
    and have_talked_a_minute(before.gathering, after.gathering)
    and guests.size >= before.gathering.guests.size
    and every i, guest in before.gathering.guests {
      is_guest_a_minute_later(before, guest, guests[i])
    }
}
