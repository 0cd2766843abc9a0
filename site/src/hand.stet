// What's in the host's hand.
import ./hosting
import ./planning
import ./rules/diary { Hosted }
import ./rules/neighbors { Neighbor }
import ./rules/tea_set { GlassIndex }

pub type Held = empty | guest(Neighbor) | glass(GlassIndex)

// A guest is there until they go home, and a glass for as long as it has tea in it.
fn Held.is_in(self, hosted: Hosted?) -> Bool {
  afternoon = hosted?.afternoon else return self is :empty
  match self {
    :empty => true
    :guest(who) => afternoon.gathering.guests.any(guest => guest.who == who and guest.is_here())
    :glass(index) => afternoon.tea_set.glasses[index].tea() is not none
  }
}

pub var held = Held.empty

// The clock waits for whatever is in hand, so that has to be something that's still there.
tested claim @held.is_in(hosting.hosted)

// Picking up what's already in hand puts it down.
pub fn pick_up(thing: Held) {
  claim @held == old @held or @held.is_in(hosting.hosted)
  claim if old planning.stage is not :closed { @held == old @held }

  // A drag gets here a frame after it begins, and a minute may have ended in between.
  if planning.is_open or not thing.is_in(hosting.hosted) { return }
  @held = if @held == thing { :empty } else { thing }
}

pub fn put_down() { @held = :empty }
