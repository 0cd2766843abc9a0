// A tea glass, which goes from the tray to a guest, and through the basin back to the tray.
import ./laws/glasses { is_hygienic_step }
import ./refusal { Refusal }
import ./tea { Tea }
import ./tea_set { PotIndex }

pub const sipping_minutes = 5
pub const rinsing_minutes = 2

// A full glass's source is the pot that it was poured from, until that pot moves on to another brew
// or new leaves.
pub type State =
  | clean
  | full(tea: Tea, source: PotIndex?)
  | with_guest(minutes: Int)
  | used
  | rinsing(minutes: Int)

pub type Glass { pub readonly state: State = :clean }

pub fn Glass.new() -> Glass { Glass {} }

pub fn Glass.tea(self) -> Tea? {
  if @state is :full(tea, _) { tea } else { none }
}

pub fn Glass.source(self) -> PotIndex? {
  if @state is :full(_, source) { source } else { none }
}

pub fn Glass.fill(edit self, tea: Tea, source: PotIndex) {
  claim succeeds == (old @state is :clean)
  claim if fails { identical(self, old self) } else { @tea() == tea }

  if @state is not :clean { fail Refusal.no_clean_glass }
  @state = :full(tea, source)
}

pub fn Glass.part_from(edit self, pot: PotIndex) {
  if @source() == pot and @tea() is some(tea) { @state = :full(tea, none) }
}

pub fn Glass.hand_over(edit self) {
  if @state is not :full(_, _) { fail Refusal.nothing_to_serve }
  @state = :with_guest(sipping_minutes)
}

// Rinsing a full glass throws its tea away.
pub fn Glass.rinse(edit self) {
  if @state is not :used | :full(_, _) { fail Refusal.nothing_to_rinse }
  @state = :rinsing(rinsing_minutes)
}

pub fn Glass.pass_minute(edit self) {
  claim is_hygienic_step(old self, self, host_rinses_it: false)

  @state = match @state {
    :clean | :used => return
    :full(tea, source) => if tea.cooled() is some(cooler) { :full(cooler, source) } else { :used }
    :with_guest(minutes) => if minutes > 1 { :with_guest(minutes - 1) } else { :used }
    :rinsing(minutes) => if minutes > 1 { :rinsing(minutes - 1) } else { :clean }
  }
}
