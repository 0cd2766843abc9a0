// The host's mat, in the foreground, where the tea is made.
import ../hosting
import ../planning
import ../saved
import ./hint { Hint, SeatPrompt }
import ./pots { PotCard }
import ./stove { Stove }
import ./tray { Tray }

pub view Mat() {
  <section class="mat" aria-label="Your mat">
    if planning.stage is :choosing_seat(who) {
      <SeatPrompt who={who}/>
    } else if saved.shows_hints {
      <Hint/>
    }
    <div class="hearth" inert={planning.is_open}>
      <Stove/>
      <div class="pots">
        for index, pot in hosting.tea_set.pots key index { <PotCard index={index} pot={pot}/> }
      </div>
    </div>
    <Tray/>
  </section>
}
