// All that a move or a minute does to an afternoon. This folder states the rules for the claims,
// and never runs. It shares no logic with the game, so that one slip can't change both.
import ../afternoon { Afternoon, Move }
import ./friends { have_talked_a_minute }
import ./glasses { is_glass_a_minute_later, is_glass_after_move }
import ./guests { is_guest_a_minute_later, is_guest_after_move }
import ./latecomers { has_let_in, is_latecomer_after_move, is_nephew_after_move }
import ./leaves { is_pot_a_minute_later, is_pot_after_move }

pub spec fn is_after_move(before: Afternoon, move: Move, after: Afternoon) -> Bool {
  (set, guests) = (after.tea_set, after.gathering.guests)
  after.now == before.now
    and after.expected.size == before.expected.size
    and every i, latecomer in before.expected {
      is_latecomer_after_move(latecomer, move, after.expected[i])
    }
    and is_nephew_after_move(before, move, after.nephew)
    and every i, pot in set.pots { is_pot_after_move(before.tea_set, i, move, pot) }
    and every i, glass in set.glasses { is_glass_after_move(before.tea_set, i, move, glass) }
    and identical(after.gathering.bonds, before.gathering.bonds)
    and guests.size == before.gathering.guests.size
    and every i, guest in before.gathering.guests {
      is_guest_after_move(before, guest, move, guests[i])
    }
}

pub spec fn is_a_minute_later(before: Afternoon, after: Afternoon) -> Bool {
  (set, guests) = (after.tea_set, after.gathering.guests)
  after.now == before.now + 1
    and every i, pot in before.tea_set.pots { is_pot_a_minute_later(pot, set.pots[i]) }
    and every i, glass in before.tea_set.glasses { is_glass_a_minute_later(glass, set.glasses[i]) }
    and has_let_in(after, before.expected)
    and after.nephew == before.nephew
    and have_talked_a_minute(before.gathering, after.gathering)
    and guests.size >= before.gathering.guests.size
    and every i, guest in before.gathering.guests {
      is_guest_a_minute_later(before, guest, guests[i])
    }
}
