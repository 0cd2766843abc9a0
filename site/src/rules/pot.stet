// A teapot, and the one set of leaves that's in it.
import ./refusal { Refusal }
import ./tea { Round, Tea, round_after }

pub const glasses_per_round = 3

// A pot that's left on the coals for this long after it boils is stewed.
pub const minutes_to_stew = 8

pub type Burner = left | right

pub type Stage =
  | idle
  | brewing(round: Round, burner: Burner, minutes: Int)
  | sweetened(tea: Tea, glasses: Int)

pub type Pot { pub readonly rounds_brewed: Int = 0, pub readonly stage: Stage = :idle }
  // One set of leaves gives three rounds at most.
  claim 0 <= @rounds_brewed <= 3
  // Whatever is in the pot is the round that its leaves have reached.
  claim if @stage is :brewing(round, _, _) { round.number == @rounds_brewed }
  claim if @stage is :sweetened(tea, glasses) {
    tea.round.number == @rounds_brewed and 1 <= glasses <= 3
  }

pub fn Pot.new() -> Pot { Pot {} }

pub fn Pot.next_round(self) -> Round? { round_after(@rounds_brewed) }

pub fn Pot.burner(self) -> Burner? {
  if @stage is :brewing(_, burner, _) { burner } else { none }
}

pub fn Pot.glasses_left(self) -> Int {
  if @stage is :sweetened(_, glasses) { glasses } else { 0 }
}

pub fn Pot.has_boiled(self) -> Bool {
  @stage is :brewing(round, _, minutes) and minutes >= round.brew_minutes
}

pub fn Pot.brew(edit self, burner: Burner) {
  claim succeeds == (old @stage is :idle and old @rounds_brewed < 3)
  claim if fails { identical(self, old self) }
  claim if succeeds {
    @rounds_brewed == old @rounds_brewed + 1 and @burner() == burner
  }

  if @stage is not :idle { fail Refusal.pot_in_use }
  round = @next_round() else fail Refusal.leaves_spent
  @rounds_brewed += 1
  @stage = :brewing(round, burner, 0)
}

// Sweetening also takes the pot off its burner.
pub fn Pot.sweeten(edit self) {
  claim succeeds == (old self).has_boiled()

  :brewing(round, _, minutes) = @stage else fail Refusal.not_boiled
  if minutes < round.brew_minutes { fail Refusal.not_boiled }
  is_stewed = minutes >= round.brew_minutes + minutes_to_stew
  @stage = :sweetened(Tea { round, is_stewed }, glasses_per_round)
}

pub fn Pot.pour(edit self) -> Tea {
  claim succeeds == ((old self).glasses_left() > 0)
  claim if succeeds { result.round.number == @rounds_brewed }
  claim if succeeds { @glasses_left() == (old self).glasses_left() - 1 }

  :sweetened(tea, glasses) = @stage else fail Refusal.nothing_to_pour
  @stage = if glasses == 1 { :idle } else { :sweetened(tea, glasses - 1) }
  tea
}

pub fn Pot.take_back(edit self, tea: Tea) {
  proved require @burner() is none and tea.round.number == @rounds_brewed and @glasses_left() < 3

  @stage = :sweetened(Tea { ..tea, foam: :flat }, @glasses_left() + 1)
}

pub fn Pot.tip_out(edit self) {
  if @stage is not :sweetened(_, _) { fail Refusal.nothing_to_pour }
  @stage = :idle
}

pub fn Pot.change_leaves(edit self) {
  if @stage is not :idle { fail Refusal.pot_in_use }
  @rounds_brewed = 0
}

pub fn Pot.pass_minute(edit self) {
  @stage = match @stage {
    :idle => :idle
    :brewing(round, burner, minutes) => :brewing(round, burner, minutes + 1)
    :sweetened(tea, glasses) => if tea.cooled() is some(cooler) {
      :sweetened(cooler, glasses)
    } else {
      :idle
    }
  }
}
