// Each pot's card, which says how the pot stands and offers its next step.
import icons { Icon }
import ../art/kitchen { enamel_of }
import ../hosting
import ../rules/pot { Pot, minutes_to_stew }
import ../rules/tea { Round, hot_minutes }
import ../rules/tea_set { PotIndex }
import ../tending
import ./pour { PourCloseUp }

pub view PotCard(index: PotIndex, pot: Pot) {
  live enamel = enamel_of(index)

  <div class="pot" id="pot-{@enamel.name}" role="group" aria-label={@enamel.label}>
    <div class="meter" style.width="{percent(pot)}%" style.background-color={@enamel.color}></div>
    <h2 style.color={@enamel.color}>{@enamel.label} <Leaves pot={pot}/></h2>
    <p class="condition">{condition(pot)}</p>
    <StepButton index={index} pot={pot}/>
    if tending.pour is some(pour) and pour.pot == index and pot.stage is :sweetened(tea, _) {
      <PourCloseUp round={tea.round} height={pour.height}/>
    }
    <div class="other-steps">
      <button
        class="small ghost"
        disabled={pot.glasses_left() == 0}
        on.click={hosting.attempt(:chore(:tip_out(index)))}
      >
        "Tip out"
      </button>
      <button
        class="small ghost"
        disabled={pot.stage is not :idle or pot.rounds_brewed == 0}
        on.click={hosting.attempt(:chore(:change_leaves(index)))}
      >
        "New leaves"
      </button>
    </div>
  </div>
}

view Leaves(pot: Pot) {
  live rounds_left = Round.all.size - pot.rounds_brewed

  <span
    class="leaves"
    role="img"
    aria-label="{@rounds_left.with_noun("round", "rounds")} left in these leaves"
  >
    for round in Round.all {
      <Icon name={icons.leaf} class.spent={round.number <= pot.rounds_brewed}/>
    }
  </span>
}

// This acts when it's pressed, and not when it's clicked, so that a pour can be held. Its empty
// pointermove keeps hold of a pointer that slides off, and its click is for screen readers.
view StepButton(index: PotIndex, pot: Pot) {
  <button
    class="step"
    class.urgent={pot.has_boiled()}
    class.waiting={pot.burner() is not none and not pot.has_boiled()}
    on.pointerdown={if event.button == 0 { tending.press(index, :pointer(event.id)) }}
    on.pointermove={}
    on.pointerup={tending.release(:pointer(event.id))}
    on.pointercancel={tending.lose(:pointer(event.id))}
    on.contextmenu.prevent={}
    on.keydown={if take_over(event) and not event.repeat { tending.press(index, :key(event.code)) }}
    on.keyup={if take_over(event) { tending.release(:key(event.code)) }}
    on.click={if event.click_count == 0 { tending.press(index, none) }}
  >
    if tending.pour?.pot == index { "Stop in the gold" } else { "{step_label(pot)}" }
  </button>
}

// Keeps Enter and Space from clicking the button, and says whether this key was one of them.
fn take_over(event: KeyEvent) -> Bool {
  if event.key is not "Enter" | " " { return false }
  event.prevent_default()
  true
}

fn step_label(pot: Pot) -> Text {
  match pot.stage {
    :idle => if pot.next_round() is some(round) {
      "Brew {round.name} round"
    } else {
      "Change the leaves"
    }
    :brewing(_, _, _) => if pot.has_boiled() { "Sweeten" } else { "Brewing…" }
    :sweetened(_, _) => "Hold to pour"
  }
}

fn condition(pot: Pot) -> Text {
  match pot.stage {
    :idle => {
      round = pot.next_round() else return "These leaves have given all three rounds."
      "Empty. Next is {round.wolof}, {round.taste}."
    }
    :brewing(round, _, minutes) =>
      "The {round.name} round {progress(round.brew_minutes - minutes)}."
    :sweetened(tea, glasses) => {
      kind = if tea.is_stewed { "stewed {tea.round.name}" } else { "{tea.round.name}" }
      "{glasses.with_noun("glass", "glasses")} of {kind} round, hot for {tea.hot_for} min."
    }
  }
}

fn progress(until_boiled: Int) -> Text {
  until_stewed = until_boiled + minutes_to_stew
  if until_boiled > 0 { return "boils in {until_boiled} min" }
  if until_stewed > 0 { "has boiled, and stews in {until_stewed} min" } else { "has stewed" }
}

// The meter fills as a pot comes to the boil, and empties as its tea cools.
fn percent(pot: Pot) -> Int {
  match pot.stage {
    :idle => 0
    :brewing(round, _, minutes) => min(100 * minutes / round.brew_minutes, 100)
    :sweetened(tea, _) => 100 * tea.hot_for / hot_minutes
  }
}
