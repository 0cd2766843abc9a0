// Each pot has one main control, which does whatever that pot needs next. For a pour it's held
// down, while the host's hand rises. No tea leaves the pot until the pour is over.
import widgets/toasts
import ./hosting
import ./rules/pouring { foam_from, full_reach, splash_from }
import ./rules/refusal { Refusal }
import ./rules/tea_set { PotIndex }
import ./saved
import ./sound

// Letting go below this height counts as a tap. The hand then rises until a second tap, so that
// nobody has to hold a button down.
const tap_height = 16

const height_between_drips = 5

pub data Pour { pot: PotIndex, height: Int = 0 }

pub var pour: Pour? = none

pub fn press(index: PotIndex) {
  if @pour?.pot == index { return finish_pour() }
  pot = hosting.tea_set.pots[index]
  match pot.stage {
    :idle if pot.next_round() is none => hosting.attempt(:chore(:change_leaves(index)))
    :idle => hosting.attempt(:chore(:brew(index)))
    :brewing(_, _, _) => hosting.attempt(:chore(:sweeten(index)))
    :sweetened(_, _) => start_pour(index)
  }
}

pub fn release(index: PotIndex) {
  if @pour is some(pour) and pour.pot == index and pour.height > tap_height { finish_pour() }
}

pub fn cancel_pour() { @pour = none }

fn start_pour(index: PotIndex) {
  if @pour is not none { return }
  if hosting.tea_set.clean_glass() is none { return toasts.show(Refusal.no_clean_glass.message) }
  hosting.put_down()
  @pour = Pour { pot: index }
  raise_hand()
}

fn finish_pour() {
  claim if old hosting.is_paused { hosting.attempt never called }

  finished = @pour.take() else return
  if not hosting.is_ticking { return }

  // A pour runs on if its tea goes cold or is tipped out, so that the tap that's meant to stop it
  // can't start a brew. It's then refused.
  has_tea = hosting.tea_set.pots[finished.pot].glasses_left() > 0
  if has_tea and finished.height >= splash_from {
    toasts.show("Too high! It splashed, and the foam was lost.")
  }

  hosting.attempt(:chore(:pour(finished.pot, foam_from(finished.height))))
}

action raise_hand() {
  restart if running

  started = await Window.next_frame()
  while @pour is not none {
    elapsed = await Window.next_frame() - started
    if not hosting.is_ticking { return cancel_pour() }
    height = (F64(full_reach) * elapsed / F64(saved.pace.pour.ms())).to_int_clamped(0, full_reach)
    raise_to(height)
  }
}

fn raise_to(height: Int) {
  earlier = @pour else return
  if height / height_between_drips > earlier.height / height_between_drips { sound.trickle(height) }
  @pour = Pour { ..earlier, height }
  if height == full_reach { finish_pour() }
}
