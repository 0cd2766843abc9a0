// The rule of the glasses, as all that a move or a minute may do to one glass.
import ../afternoon { Move }
import ../glass { Glass, rinsing_minutes, sipping_minutes }
import ../tea { Tea }
import ../tea_set { GlassIndex, TeaSet }
import ./leaves { is_a_minute_cooler }

// A pour fills just one glass, with the pot's own tea. Only a serve or a rinse moves a glass on.
pub spec fn is_glass_after_move(set: TeaSet, index: GlassIndex, move: Move, after: Glass) -> Bool {
  match move {
    :chore(:pour(pot, foam)) if is_first_clean_glass(set, index) =>
      set.pots[pot].stage is :sweetened(tea, _) and after.state == :full(Tea { ..tea, foam })
    :chore(:rinse(glass)) if glass == index => after.state == :rinsing(rinsing_minutes)
    :serve(glass, _) if glass == index => after.state == :with_guest(sipping_minutes)
    else => after == set.glasses[index]
  }
}

spec fn is_first_clean_glass(set: TeaSet, index: GlassIndex) -> Bool {
  set.glasses[index].state is :clean and every i in 0..index { set.glasses[i].state is not :clean }
}

pub spec fn is_glass_a_minute_later(before: Glass, after: Glass) -> Bool {
  match before.state {
    :full(tea) if tea.hot_for > 1 =>
      after.state is :full(cooler) and is_a_minute_cooler(tea, cooler)
    :with_guest(minutes) if minutes > 1 => after.state is :with_guest(left) and left == minutes - 1
    :rinsing(minutes) if minutes > 1 => after.state is :rinsing(left) and left == minutes - 1
    :full(_) | :with_guest(_) | :used => after.state is :used
    :rinsing(_) | :clean => after.state is :clean
  }
}
