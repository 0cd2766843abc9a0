// The rule of the leaves, as all that a move or a minute may do to one pot.
import ../afternoon { Move }
import ../pot { Pot, minutes_to_stew }
import ../tea { Tea, hot_minutes }
import ../tea_set { PotIndex, TeaSet }
import ./glasses { glasses_from, is_from }

// How many more glasses these leaves could fill: those in the pot, and three for each round that
// hasn't been brewed.
pub spec fn glasses_to_give(pot: Pot) -> Int {
  claim 0 <= result <= 9

  in_the_pot = match pot.stage {
    :idle => 0
    :brewing(_, _, _) => 3
    :sweetened(_, glasses) => glasses
  }

  in_the_pot + 3 * (3 - pot.rounds_brewed)
}

// The same, along with the glasses on the tray that could go back to them.
pub spec fn glasses_within_reach(set: TeaSet, index: PotIndex) -> Int {
  glasses_to_give(set.pots[index]) + glasses_from(set.glasses, index)
}

// A chore does its own job on its own pot, and nothing else touches a pot.
pub spec fn is_pot_after_move(set: TeaSet, index: PotIndex, move: Move, after: Pot) -> Bool {
  before = set.pots[index]
  has_same_leaves = after.rounds_brewed == before.rounds_brewed
  match move {
    :chore(:brew(pot)) if pot == index =>
      after.rounds_brewed == before.rounds_brewed + 1 and after.stage is :brewing(_, _, 0)
    :chore(:sweeten(pot)) if pot == index => has_same_leaves and is_sweetened(before, after)
    :chore(:pour(pot, _)) if pot == index => has_same_leaves and has_a_glass_less(before, after)
    :chore(:tip_out(pot)) if pot == index => has_same_leaves and after.stage is :idle
    :chore(:change_leaves(pot)) if pot == index => after.rounds_brewed == 0 and after.stage is :idle
    :chore(:pour_back(glass)) if is_from(set.glasses[glass], index) => has_same_leaves
      and set.glasses[glass].state is :full(tea, _)
      and has_a_glass_more(before, tea, after)
    else => after == before
  }
}

spec fn is_sweetened(before: Pot, after: Pot) -> Bool {
  before.stage is :brewing(round, _, minutes)
    and after.stage is :sweetened(tea, 3)
    and tea.round == round
    and tea.hot_for == hot_minutes
    and tea.is_stewed == (minutes >= round.brew_minutes + minutes_to_stew)
}

spec fn has_a_glass_less(before: Pot, after: Pot) -> Bool {
  before.stage is :sweetened(tea, glasses) and match after.stage {
    :sweetened(rest, fewer) => rest == tea and fewer == glasses - 1
    :idle => glasses == 1
    :brewing(_, _, _) => false
  }
}

// The tea is as hot as it was in the glass, and stewed if it was, and has no foam.
spec fn has_a_glass_more(before: Pot, tea: Tea, after: Pot) -> Bool {
  after.stage is :sweetened(mixed, glasses)
    and mixed == Tea { ..tea, foam: :flat }
    and match before.stage {
      :sweetened(_, fewer) => glasses == fewer + 1
      :idle => glasses == 1
      :brewing(_, _, _) => false
    }
}

// Time alone never renews a pot's leaves, refills it or puts it on the coals.
pub spec fn is_pot_a_minute_later(before: Pot, after: Pot) -> Bool {
  after.rounds_brewed == before.rounds_brewed and match before.stage {
    :brewing(round, burner, minutes) => after.stage is :brewing(same_round, same_burner, longer)
      and (same_round, same_burner, longer) == (round, burner, minutes + 1)
    :sweetened(tea, glasses) if tea.hot_for > 1 => after.stage is :sweetened(cooler, left)
      and is_a_minute_cooler(tea, cooler)
      and left == glasses
    else => after.stage is :idle
  }
}

pub spec fn is_a_minute_cooler(before: Tea, after: Tea) -> Bool {
  after == Tea { ..before, hot_for: after.hot_for } and after.hot_for == before.hot_for - 1
}
