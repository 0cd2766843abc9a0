// The last screen: the picture, and the same story in words.
import browser
import icons { Icon }
import extra/zoomable { Zoomable }
import ../art/portrait { Portrait }
import ../art/topics { TopicBadge }
import ../hosting
import ../rules/days { Day }

table verdict(percent_served: Int) -> Str {
  100     => "Three glasses each. That's teranga."
  70..=99 => "They'll be back tomorrow."
  30..=69 => "A good pot, and a few empty seats."
  else    => "Ndank ndank. Attaya takes practice."
}

pub view Ending(day: Day) {
  live score = hosting.score

  <div class="ending">
    <header>
      <h1 tabindex="-1" autofocus>{verdict(100 * @score.finished / day.guest_count)}</h1>
      <div class="row">
        <button on.click={save_picture()}><Icon name={icons.download}/>"Save the picture"</button>
        <button on.click={hosting.begin_again()}>"Host it again"</button>
        <button class="primary" on.click={hosting.leave()}>"Choose another day"</button>
      </div>
    </header>
    <Zoomable class="frame" label="The afternoon's picture" most={4.0}>
      <Portrait
        gathering={hosting.gathering}
        title="{day.title}: {@score.finished} of {day.guest_count} stayed for all three, and {@score.friendships_in_words()} began."
      />
    </Zoomable>
    <Story/>
  </div>
}

view Story() {
  live stayed = hosting.gathering.finished().map(guest => "{guest.who.label}")
  live others = hosting.gathering.guests
    .filter(guest => not guest.has_had_all_three())
    .map(guest => "{guest.who.label} ({guest.drunk.size})")
  live friendships = hosting.gathering.bonds.friendships()

  <div class="story">
    <section id="stayed"><h2>"Stayed for all three"</h2><p>{in_a_sentence(@stayed)}</p></section>
    <section id="friends">
      <h2>"Became friends"</h2>
      if @friendships.is_empty() {
        <p>"Nobody. It takes half an hour of talk, side by side."</p>
      }
      <ul>
        for i, pair in @friendships key i {
          <li><TopicBadge topic={pair.topic}/>{pair.names()}</li>
        }
      </ul>
    </section>
    <section id="others"><h2>"Had fewer glasses"</h2><p>{in_a_sentence(@others)}</p></section>
  </div>
}

fn in_a_sentence(names: [Text]) -> Text {
  if names.is_empty() { "Nobody." } else { "{names.join(", ")}." }
}

fn save_picture() {
  portrait = document.query_selector("#portrait") else return
  Files.download(File([XMLSerializer().serialize_to_string(portrait)], "three-glasses-each.svg"))
}
