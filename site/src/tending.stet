// Each pot has one main control, which does whatever that pot needs next. For a pour it's held
// down, while the host's hand rises. No tea leaves the pot until the pour is over.
import ./announcing { refuse, warn_of_splash }
import ./clock
import ./hand
import ./hosting
import ./pausing
import ./planning
import ./rules/pouring { foam_from, full_reach, splash_from }
import ./rules/refusal { Refusal }
import ./rules/tea_set { PotIndex, pot_count }
import ./saved
import ./sound

// Letting go below this height counts as a tap. The hand then rises until a second tap, so that
// nobody has to hold a button down.
const tap_height = 16

const height_between_drips = 5

// A press that comes sooner than this after a pot's last step is a slip, such as the second half of
// a double click, or a tap that was meant to stop a pour.
const pause_between_steps = 300ms

// What a press was made with.
pub type Grip = pointer(id: Int) | key(code: Text)

// A pour is held from the press that began it until that is let go. No other release can end it.
pub data Pour { pot: PotIndex, held_by: Grip?, height: Int = 0 }

pub var pour: Pour? = none

var last_steps = [MonotonicTime.distant_past(); pot_count]

// A screen reader's click has no grip, since it's never let go.
pub fn press(index: PotIndex, grip: Grip?) { press_at(Clock.monotonic(), index, grip) }

fn press_at(now: MonotonicTime, index: PotIndex, grip: Grip?) {
  // A hasty press changes nothing, says nothing, and doesn't lengthen the wait. The bare 300ms
  // checks the constant.
  claim if now - old @last_steps[index] < 300ms {
    identical(hosting.hosted, old hosting.hosted)
      and hand.held == old hand.held
      and @pour == old @pour
      and @last_steps == old @last_steps
      and take_step never called
  }

  if now - @last_steps[index] < pause_between_steps { return }
  if take_step(index, grip) { @last_steps[index] = now }
}

// Returns false if it did nothing.
fn take_step(index: PotIndex, grip: Grip?) -> Bool {
  if @pour?.pot == index {
    finish_pour()
    return true
  }

  pot = hosting.tea_set.pots[index]
  match pot.stage {
    :idle if pot.next_round() is none => hosting.attempt(:chore(:change_leaves(index)))
    :idle => hosting.attempt(:chore(:brew(index)))
    :brewing(_, _, _) => hosting.attempt(:chore(:sweeten(index)))
    :sweetened(_, _) => start_pour(index, grip)
  }
}

pub fn release(grip: Grip) {
  held = @pour else return
  if held.held_by != grip { return }
  if held.height > tap_height { finish_pour() } else { @pour = Pour { ..held, held_by: none } }
}

// The browser has taken this pointer away, as it does for an incoming call.
pub fn lose(grip: Grip) {
  if @pour?.held_by == grip { cancel_pour() }
}

pub fn cancel_pour() { @pour = none }

fn start_pour(index: PotIndex, grip: Grip?) -> Bool {
  if @pour is not none or planning.is_open { return false }
  if hosting.tea_set.clean_glass() is none {
    refuse(Refusal.no_clean_glass.message)
    return false
  }

  hand.put_down()
  @pour = Pour { pot: index, held_by: grip }
  raise_hand()
  true
}

fn finish_pour() {
  claim if old pausing.is_paused { hosting.attempt never called }

  finished = @pour.take() else return
  if not clock.is_ticking { return }

  // A pour runs on if its tea goes cold or is tipped out, so that the tap that's meant to stop it
  // can't start a brew. It's then refused.
  has_tea = hosting.tea_set.pots[finished.pot].glasses_left() > 0
  if has_tea and finished.height >= splash_from { warn_of_splash() }
  hosting.attempt(:chore(:pour(finished.pot, foam_from(finished.height))))
}

action raise_hand() {
  restart if running

  started = await Window.next_frame()
  while @pour is not none {
    elapsed = await Window.next_frame() - started
    if not clock.is_ticking { return cancel_pour() }
    height = (F64(full_reach) * elapsed / F64(saved.pace.pour.ms())).to_int_clamped(0, full_reach)
    raise_to(height)
  }
}

fn raise_to(height: Int) {
  earlier = @pour else return
  if height / height_between_drips > earlier.height / height_between_drips { sound.trickle(height) }
  @pour = Pour { ..earlier, height }
  if height == full_reach {
    @last_steps[earlier.pot] = Clock.monotonic()
    finish_pour()
  }
}
