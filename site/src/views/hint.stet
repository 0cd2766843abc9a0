// The advice, put into words.
import ../art/kitchen { enamel_of }
import ../hand
import ../hosting
import ../planning
import ../rules/advice { advise }
import ../rules/afternoon { Move }
import ../rules/guest { Seat, all_seats }
import ../rules/neighbors { Neighbor, common_topic }
import ../rules/tea_set { Chore, PotIndex }

pub view Hint() {
  <aside class="hint">
    <h2>"Your aunt, from the doorway"</h2>
    <p>{words()}</p>
  </aside>
}

// This takes the advice's place while a seat is being chosen from the list.
pub view SeatPrompt(who: Neighbor) {
  <aside class="hint prompt">
    <p>"Choose a seat to keep for {who.label}. Gold means someone to talk to."</p>
    <button class="small" autofocus on.click={planning.open_list()}>"Back to the list"</button>
  </aside>
}

fn words() -> Text {
  match hand.held {
    :guest(who) if all_seats.all(seat => hosting.gathering.if_seated(who, seat) is none) =>
      "Every seat is taken until someone has had all three. Press {who.label} again to carry on."
    :guest(who) =>
      "Choose a seat for {who.label}. Gold means someone to talk to. The clock will wait."
    :glass(_) => "Hand that glass to a guest whose bubble is lit, or press it again to put it down."
    :empty if not hosting.afternoon.needs_more_tea() =>
      "That's all the tea. Let them finish talking."
    :empty =>
      advise(hosting.afternoon).map(words_for) else "Ndank ndank. Slowly, slowly: let them talk."
  }
}

fn words_for(move: Move) -> Text {
  match move {
    :seat(who, seat) => words_for_seating(who, seat)
    :serve(_, who) => "{who.label}'s glass is ready. Press {who.label} to hand it over."
    :chore(chore) => words_for_chore(chore)
    :plan(_) => panic("the aunt can't see who's coming")
  }
}

fn words_for_seating(who: Neighbor, seat: Seat) -> Text {
  which = which_seat(seat)
  company = hosting.gathering.if_seated(who, seat)?.company_of(who) else []
  if company.first() is some(other) and common_topic(who, other) is some(topic) {
    return "Put {who.label} beside {other.label}, since they both love {topic.label}. Press the name, then {which else "the seat"}."
  }

  "{who.label} is at the gate. Press the name, then {which else "a seat"}."
}

// The aunt doesn't point at a seat, so she says when it matters whether it's kept.
fn which_seat(seat: Seat) -> Text? {
  if hosting.afternoon.kept_for(seat) is some(owner) { return "the seat kept for {owner.label}" }
  if hosting.afternoon.expected.all(latecomer => latecomer.kept_seat is none) { return none }
  "a seat that isn't kept"
}

fn words_for_chore(chore: Chore) -> Text {
  match chore {
    :brew(pot) => "Put the {name_of(pot)} on the coals."
    :sweeten(pot) => "The {name_of(pot)} has boiled. Sweeten it, and that frees its burner too."
    :pour(pot, _) => "Pour from the {name_of(pot)}. Hold its button, and let go in the gold."
    :tip_out(pot) =>
      "Nobody here is due what's in the {name_of(pot)}. Tip it out, or keep it for later."
    :change_leaves(pot) =>
      "Someone is behind the pots. Start the {name_of(pot)} again with new leaves."
    :rinse(_) => "There's a used glass on the tray. Rinse it."
    :pour_back(_) => panic("the aunt never advises pouring a glass back")
  }
}

fn name_of(pot: PotIndex) -> Text { "{enamel_of(pot).name} pot" }
