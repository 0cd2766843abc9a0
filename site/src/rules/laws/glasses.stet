// The rule of the glasses, as all that a move or a minute may do to one glass.
import ../afternoon { Move }
import ../glass { Glass, rinsing_minutes, sipping_minutes }
import ../pot { Pot }
import ../tea { Tea }
import ../tea_set { Chore, GlassIndex, PotIndex, TeaSet, glass_count, pot_count }
import ./leaves { is_a_minute_cooler }

// A pour fills just one glass, with the pot's own tea. That can go back until the pot is brewed
// again or given new leaves. Only a serve, a rinse or pouring it back moves a glass on.
pub spec fn is_glass_after_move(set: TeaSet, index: GlassIndex, move: Move, after: Glass) -> Bool {
  match move {
    :chore(:pour(pot, foam)) if is_first_clean_glass(set, index) =>
      set.pots[pot].stage is :sweetened(tea, _) and after.state == :full(Tea { ..tea, foam }, pot)
    :chore(:brew(pot) | :change_leaves(pot)) if is_from(set.glasses[index], pot) =>
      set.glasses[index].state is :full(tea, _) and after.state == :full(tea, none)
    :chore(:rinse(glass) | :pour_back(glass)) if glass == index =>
      after.state == :rinsing(rinsing_minutes)
    :serve(glass, _) if glass == index => after.state == :with_guest(sipping_minutes)
    else => after == set.glasses[index]
  }
}

spec fn is_first_clean_glass(set: TeaSet, index: GlassIndex) -> Bool {
  set.glasses[index].state is :clean and every i in 0..index { set.glasses[i].state is not :clean }
}

pub spec fn is_glass_a_minute_later(before: Glass, after: Glass) -> Bool {
  match before.state {
    :full(tea, source) if tea.hot_for > 1 =>
      after.state is :full(cooler, same) and is_a_minute_cooler(tea, cooler) and same == source
    :with_guest(minutes) if minutes > 1 => after.state is :with_guest(left) and left == minutes - 1
    :rinsing(minutes) if minutes > 1 => after.state is :rinsing(left) and left == minutes - 1
    :full(_, _) | :with_guest(_) | :used => after.state is :used
    :rinsing(_) | :clean => after.state is :clean
  }
}

// `chore` is what the host did in between, if anything.
pub spec fn keeps_hygiene(before: TeaSet, after: TeaSet, chore: Chore?) -> Bool {
  every i in 0..glass_count {
    host_rinses_it = chore == Chore.rinse(i) or chore == Chore.pour_back(i)
    is_hygienic_step(before.glasses[i], after.glasses[i], host_rinses_it: host_rinses_it)
  }
}

// Only a clean glass gets new tea, a glass only gets clean by staying in the basin until its rinse
// is over, and only the host puts it there.
pub spec fn is_hygienic_step(before: Glass, after: Glass, host_rinses_it: Bool) -> Bool {
  match after.state {
    :full(tea, _) => before.state is :clean
      or (before.state is :full(earlier, _) and (tea == earlier or earlier.cooled() == tea))
    :clean => before.state is :clean or (before.state is :rinsing(minutes) and minutes <= 1)
    :rinsing(_) => before.state is :rinsing(_) or host_rinses_it
    :with_guest(_) => before.state is :full(_, _) | :with_guest(_)
    :used => before.state is :full(_, _) | :with_guest(_) | :used
  }
}

// Whether this glass has tea that could go back to that pot.
pub spec fn is_from(glass: Glass, pot: Int) -> Bool {
  glass.state is :full(_, some(source)) and source == pot
}

pub spec fn glasses_from(glasses: [Glass; glass_count], pot: Int) -> Int {
  glasses.count(glass => is_from(glass, pot))
}

// Whether this tea is the round that its pot's leaves have reached, and differs only in its foam
// from what's still in that pot and what else could go back to it.
pub spec fn is_like_the_rest(
  tea: Tea,
  source: PotIndex,
  pots: [Pot; pot_count],
  glasses: [Glass; glass_count],
) -> Bool {
  is_like_the_pot = match pots[source].stage {
    :idle => true
    :brewing(_, _, _) => false
    :sweetened(rest, _) => is_alike(tea, rest)
  }

  tea.round.number == pots[source].rounds_brewed and is_like_the_pot and every glass in glasses {
    if is_from(glass, source) { glass.state is :full(other, _) and is_alike(tea, other) }
  }
}

spec fn is_alike(one: Tea, other: Tea) -> Bool {
  one.round == other.round and one.is_stewed == other.is_stewed and one.hot_for == other.hot_for
}

// How many glassfuls are ready to drink, in the pots and on the tray.
pub spec fn glassfuls_ready(set: TeaSet) -> Int {
  set.pots.sum(pot => if pot.stage is :sweetened(_, glasses) { glasses } else { 0 })
    + set.glasses.count(glass => glass.state is :full(_, _))
}
