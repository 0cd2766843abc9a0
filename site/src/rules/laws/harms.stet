// What must never happen, whatever the rules say. These are worded apart from the rest of this
// folder, so that a slip in a rule there would break one of them.
import ../afternoon { Afternoon, Move }
import ../gathering { Gathering }
import ../tea_set { TeaSet }
import ./glasses { glassfuls_ready, is_from }
import ./leaves { glasses_to_give, glasses_within_reach }

// Short of changing the leaves, no move gets more tea out of them. Each pour uses up a glass, and
// only pouring one back returns it.
pub spec fn stretches_no_leaves(
  before: TeaSet,
  move: Move,
  after: TeaSet,
  was_refused: Bool,
) -> Bool {
  every i, pot in before.pots {
    used_up = glasses_to_give(pot) - glasses_to_give(after.pots[i])
    match move {
      :chore(:change_leaves(changed)) if changed == i => true
      :chore(:pour(poured, _)) if poured == i => was_refused or used_up == 1
      :chore(:pour_back(glass)) if is_from(before.glasses[glass], i) => was_refused or used_up == -1
      else => used_up >= 0
    }
  }
}

// No pouring back and forth gets a tenth glass out of a set of leaves, old or new.
pub spec fn gives_no_tenth_glass(before: TeaSet, move: Move, after: TeaSet) -> Bool {
  every i in 0..after.pots.size {
    within_reach = glasses_within_reach(after, i)
    within_reach <= 9
      and (move == :chore(:change_leaves(i)) or within_reach <= glasses_within_reach(before, i))
  }
}

// Waiting never gets more tea out of a set of leaves.
pub spec fn gains_no_tea_by_waiting(before: TeaSet, after: TeaSet) -> Bool {
  every i, pot in before.pots {
    glasses_to_give(after.pots[i]) <= glasses_to_give(pot)
      and glasses_within_reach(after, i) <= glasses_within_reach(before, i)
  }
}

// Tea that has been handed to a guest never comes back, since only a new brew adds to what's ready.
pub spec fn takes_back_no_served_tea(before: TeaSet, move: Move, after: TeaSet) -> Bool {
  gained = glassfuls_ready(after) - glassfuls_ready(before)
  match move {
    :chore(:sweeten(_)) => gained == 3
    :chore(:pour(_, _) | :pour_back(_)) => gained == 0
    :serve(_, _) => gained == -1
    else => gained <= 0
  }
}

// A guest drinks only what was in the glass that they're handed, and that glass leaves the tray.
pub spec fn gives_only_what_was_served(before: Afternoon, move: Move, after: Afternoon) -> Bool {
  every i, guest in before.gathering.guests {
    after.gathering.guests[i].drunk == guest.drunk
      or (move is :serve(glass, who)
        and who == guest.who
        and before.tea_set.glasses[glass].tea() is some(tea)
        and after.gathering.guests[i].drunk == guest.drunk + [tea.round]
        and after.tea_set.glasses[glass].state is :with_guest(_))
  }
}

// Nothing that the host does cuts a sip short, or sends someone home in the middle of one.
pub spec fn cuts_no_sip_short(before: Gathering, after: Gathering) -> Bool {
  every i, guest in before.guests {
    if guest.sipping_for > 0 and guest.place is :seated(_) {
      after.guests[i].sipping_for == guest.sipping_for and after.guests[i].place is :seated(_)
    }
  }
}

// Nothing that the host does turns out a guest who's still owed tea.
pub spec fn turns_out_nobody_owed_tea(before: Gathering, after: Gathering) -> Bool {
  every i, guest in before.guests {
    guest.has_had_all_three() or after.guests[i].is_here() == guest.is_here()
  }
}

// A kept seat never turns out anyone who's owed tea or still sipping.
pub spec fn displaces_only_the_finished(before: Gathering, after: Gathering) -> Bool {
  every i, guest in before.guests {
    later = after.guests[i]
    has_run_out_of_time = not guest.is_sipping() and before.patience(guest) <= 1
    if not later.has_had_all_three() or later.is_sipping() {
      later.place == guest.place or has_run_out_of_time
    }
  }
}

// A time that's near, or that has been changed once, can be relied on.
pub spec fn changes_no_settled_time(before: Afternoon, after: Afternoon) -> Bool {
  every i, latecomer in before.expected {
    if latecomer.was_asked or latecomer.at < after.now + 5 { after.expected[i].at == latecomer.at }
  }
}
