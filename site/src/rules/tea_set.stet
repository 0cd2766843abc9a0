// All that the host has to work with: three pots, two burners and four glasses.
import json { Json }
import ./glass { Glass }
import ./laws/glasses { glasses_from, is_glass_a_minute_later, is_like_the_rest }
import ./laws/leaves { is_pot_a_minute_later }
import ./pot { Burner, Pot }
import ./refusal { Refusal }
import ./tea { Foam, Round, Tea }

pub const pot_count = 3
pub const glass_count = 4

pub type PotIndex = Int where 0 <= it < pot_count
pub type GlassIndex = Int where 0 <= it < glass_count

pub type Chore =
  | brew(PotIndex)
  | sweeten(PotIndex)
  | pour(PotIndex, Foam)
  | tip_out(PotIndex)
  | change_leaves(PotIndex)
  | rinse(GlassIndex)
  | pour_back(GlassIndex)

pub Chore is Json

pub type TeaSet { pub readonly pots: [Pot; pot_count], pub readonly glasses: [Glass; glass_count] }
  // No two pots share a burner, so at most two brew at once.
  claim every a in 0..pot_count {
    every b in 0..a {
      @pots[a].burner() is none or @pots[a].burner() != @pots[b].burner()
    }
  }
  // Tea that can go back finds room in its pot, and is the same as any that it would join there.
  claim every i, pot in @pots { pot.glasses_left() + glasses_from(@glasses, i) <= 3 }
  claim every glass in @glasses {
    if glass.state is :full(tea, some(source)) { is_like_the_rest(tea, source, @pots, @glasses) }
  }

pub fn TeaSet.new() -> TeaSet {
  TeaSet { pots: [Pot(); pot_count], glasses: [Glass(); glass_count] }
}

pub fn TeaSet.free_burner(self) -> Burner? {
  Burner.all.first_where(burner => @pots.all(pot => pot.burner() != burner))
}

pub fn TeaSet.clean_glass(self) -> GlassIndex? {
  @glasses.find_where(glass => glass.state is :clean)
}

pub fn TeaSet.used_glass(self) -> GlassIndex? { @glasses.find_where(glass => glass.state is :used) }

// Of the glasses on the tray that hold this round, the one that will go cold first.
pub fn TeaSet.glass_of(self, round: Round) -> GlassIndex? {
  claim if result is some(i) { @glasses[i].state is :full(tea, _) and tea.round == round }
  claim every glass in @glasses {
    if glass.state is :full(other, _) and other.round == round {
      result is some(i) and @glasses[i].state is :full(tea, _) and tea.hot_for <= other.hot_for
    }
  }

  var found: GlassIndex? = none, least_heat = Int.max_value()
  for index, glass in @glasses {
    if glass.tea() is some(tea) and tea.round == round and tea.hot_for < least_heat {
      found = index
      least_heat = tea.hot_for
    }
  }

  found
}

// Its other rules are claimed on `Afternoon.make`, its only caller.
pub fn TeaSet.work(edit self, chore: Chore) {
  // A pot never gains tea except from a brew that has boiled, or a glass of its own.
  claim every i in 0..pot_count {
    @pots[i].glasses_left() <= (old @pots[i]).glasses_left()
      or (old @pots[i]).has_boiled()
      or (chore is :pour_back(glass) and (old @glasses)[glass].source() == i)
  }

  match chore {
    :brew(pot) => {
      burner = @free_burner() else fail Refusal.burners_busy
      @pots[pot].brew(burner)
      for edit glass in @glasses { glass.part_from(pot) }
    }
    :sweeten(pot) => @pots[pot].sweeten()
    :pour(pot, foam) => {
      glass = @clean_glass() else fail Refusal.no_clean_glass
      tea = @pots[pot].pour()
      @glasses[glass].fill(Tea { ..tea, foam }, pot)
    }
    :tip_out(pot) => @pots[pot].tip_out()
    :change_leaves(pot) => {
      @pots[pot].change_leaves()
      for edit glass in @glasses { glass.part_from(pot) }
    }
    :rinse(glass) => @glasses[glass].rinse()
    :pour_back(glass) => {
      tea = @glasses[glass].tea() else fail Refusal.nothing_to_serve
      pot = @glasses[glass].source() else fail Refusal.pot_moved_on
      @pots[pot].take_back(tea)
      @glasses[glass].rinse()
    }
  }
}

pub fn TeaSet.hand_over(edit self, glass: GlassIndex) { @glasses[glass].hand_over() }

// Its rules are claimed on `Afternoon.pass_minute`, its only caller.
pub fn TeaSet.pass_minute(edit self) {
  for edit pot in @pots { pot.pass_minute() }
  for edit glass in @glasses { glass.pass_minute() }
  prove every i, pot in old @pots { is_pot_a_minute_later(pot, @pots[i]) }
  prove every i, glass in old @glasses { is_glass_a_minute_later(glass, @glasses[i]) }
}
