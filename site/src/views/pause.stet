// The dialog that stops the afternoon. It has the instructions and the settings.
import widgets/dialog
import widgets/shortcuts
import widgets/tabs
import ../art/tea_glass { TeaGlass }
import ../art/topics { TopicBadge }
import ../hosting
import ../keys
import ../layouts
import ../pausing
import ../rules/bonds { minutes_to_friendship }
import ../rules/latecomer { errand_minutes, errands_an_afternoon, least_notice, shift_minutes }
import ../rules/neighbors { Topic }
import ../rules/pot { minutes_to_stew }
import ../rules/tea { Foam, Round, hot_minutes, stewing_penalty }
import ../saved { Pace }

pub view PauseDialog() {
  <dialog.Dialog class="pause" aria-label="Paused" on.close={pausing.resume()}>
    <header>
      <h2>"The afternoon can wait"</h2>
      <button class="primary" autofocus on.click={pausing.resume()}>"Carry on"</button>
    </header>
    <Settings/>
    <Help/>
    <shortcuts.Sheet class="keys" commands={keys.commands}/>
    <div><button on.click={hosting.leave()}>"Abandon this afternoon"</button></div>
  </dialog.Dialog>
}

view Settings() {
  <div class="settings">
    <div class="segmented" role="group" aria-label="Pace">
      for pace in Pace.all {
        <button aria-pressed={saved.pace == pace} on.click={saved.set_pace(pace)}>
          {pace.label}
        </button>
      }
    </div>
    <label>
      <input
        type="checkbox"
        role="switch"
        checked={saved.shows_hints}
        on.change={saved.set_shows_hints(checked)}
      />
      "Your aunt's advice"
    </label>
  </div>
}

table Chapter | title: Str {
  tea         | "The tea"
  guests      | "The guests"
  latecomers  | "The latecomers"
}

// A small screen has room for only one chapter at a time.
view Help() {
  var chapter = Chapter.tea

  if layouts.is_small() {
    <tabs.Tabs
      id="help"
      aria-label="Help"
      items={Chapter.all}
      selected={@chapter}
      on.select={@chapter = value}
    >
      view label(tab) { {tab.title} }
    </tabs.Tabs>
    <tabs.Panel id="help" class="chapter">
      match @chapter {
        :tea => <AboutTea/>
        :guests => <AboutGuests/>
        :latecomers => <AboutLatecomers/>
      }
    </tabs.Panel>
  } else {
    <div class="help"><AboutTea/><AboutGuests/><AboutLatecomers/></div>
  }
}

view AboutTea() {
  <section>
    <h3>"The tea"</h3>
    <ul class="legend">
      for round in Round.all {
        <li>
          <svg viewBox="-22 -58 44 60" aria-hidden="true">
            <TeaGlass round={round} is_numbered={true}/>
          </svg>
          {round.wolof}
        </li>
      }
    </ul>
    <p>
      <b>"Brew"</b>
      " a round on a free burner. It fills three glasses. A set of leaves gives the three rounds in turn, and a latecomer may need you to start new ones."
    </p>
    <p>
      <b>"Sweeten"</b>
      " it once it boils. Left {minutes_to_stew} minutes longer, it stews. Off the coals it stays hot for {hot_minutes} minutes, and is then lost."
    </p>
    <p>
      <b>"Pour"</b>
      " by holding the button and letting go in the gold, or tap to start and tap to stop. "
      <b>"Rinse"</b>
      " each glass when it comes back."
    </p>
    <p>
      <b>"Pour back"</b>
      " is offered when you press a full glass. The tea returns to its pot without its foam, unless that pot has had a new brew or new leaves."
    </p>
  </section>
}

view AboutGuests() {
  <section>
    <h3>"The guests"</h3>
    <ul class="legend">
      for topic in Topic.all { <li><TopicBadge topic={topic}/>{topic.label}</li> }
    </ul>
    <p>
      <b>"Seat"</b>
      " a guest by pressing their name. Sharing a topic with the person beside them doubles their spare time, and with both sides triples it. {minutes_to_friendship} minutes of talk makes a friendship."
    </p>
    <p>
      <b>"Serve"</b>
      " a guest by pressing them when their bubble lights up. A glass gives them {Foam.flat.minutes} more minutes to spare, or {Foam.thin.minutes} with thin foam and {Foam.thick.minutes} with thick. Stewed tea gives {stewing_penalty} fewer. After the third, those are all they stay for."
    </p>
  </section>
}

view AboutLatecomers() {
  <section>
    <h3>"The latecomers"</h3>
    <p>
      <b>"Open the list"</b>
      " by pressing the count to come. It says who's coming, and when. The clock stops, a pour is called off, and only the list's own moves can be made until you close it."
    </p>
    <p>
      <b>"Keep a seat"</b>
      " for anyone on it, one each, even a seat that's in use. They take it when they come, unless someone in it is owed tea or still sipping. Until then it's no company, and you may seat anyone there."
    </p>
    <p>
      <b>"Send word"</b>
      " by your nephew, to ask a guest to come {shift_minutes} minutes sooner or later. Both times must be at least {least_notice} minutes away. Each guest can be asked once, and it can't be undone. He's back in {errand_minutes} minutes, and runs {errands_an_afternoon} errands an afternoon."
    </p>
    <p>
      <b>"Host it again"</b>
      " at the end brings the same guests at their original times, so you can try a better plan."
    </p>
  </section>
}
