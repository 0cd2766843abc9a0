// The two benches and the gate, with whoever is at them.
import icons { Icon }
import ../art/scenery { Scenery }
import ../art/topics { TopicBadge }
import ../dragging
import ../hand
import ../hosting
import ../planning
import ../presses
import ../rules/afternoon { sunset }
import ../rules/bonds { Pair, minutes_to_friendship }
import ../rules/gathering { seats_per_bench }
import ../rules/guest { Guest, Seat, all_seats }
import ../rules/neighbors { Neighbor, Topic, common_topic }
import ./chatter { Chatter }
import ./visitor { Figure, NameTag, Rounds }

// The light starts to change this many minutes before sunset.
const fading_minutes = 210.0

pub view Courtyard() {
  <section class="courtyard" aria-label="The courtyard">
    <svg class="backdrop" viewBox="-640 0 1280 520" aria-hidden="true">
      <Scenery dusk={max(1.0 - F64(sunset - hosting.afternoon.now) / fading_minutes, 0.0)}/>
    </svg>
    <Gateway/>
    <Bench label="Left bench" seats={all_seats[..seats_per_bench]}/>
    <Bench label="Right bench" seats={all_seats[seats_per_bench..]}/>
  </section>
}

view Gateway() {
  live guests = hosting.gathering.at_gate()

  <div
    class="gateway"
    class.crowded={@guests.size > 4}
    role="group"
    aria-label="At the gate"
    inert={planning.is_open}
  >
    for guest in @guests key guest.who {
      <div
        class="newcomer"
        draggable="true"
        on.dragstart={dragging.start(:guest(guest.who))}
        data-guest={guest.who.label}
      >
        // The tag's button does the same for someone on a keyboard.
        <div class="handle" role="presentation" on.click={hand.pick_up(:guest(guest.who))}>
          <Figure guest={guest}/>
        </div>
        <NameTag guest={guest}/>
      </div>
    }
  </div>
}

view Bench(label: Str, seats: [Seat]) {
  <div class="bench" role="group" aria-label={label}>
    for seat in seats {
      <div class="seat" data-seat={seat + 1}>
        if hosting.gathering.guest_in(seat) is some(guest) {
          <Sitter key={guest.who} guest={guest}/>
        }
        if hosting.gathering.talk_after(seat) is some(pair) {
          <Conversation pair={pair}/>
          <Chatter seat={seat} topic={pair.topic}/>
        }
        if hosting.afternoon.kept_for(seat) is some(who) {
          <b class="kept">"For {who.label}"</b>
        }
        if hand.held is :guest(who) { <SeatChoice who={who} seat={seat}/> }
        if planning.stage is :choosing_seat(who) { <SeatToKeep who={who} seat={seat}/> }
      </div>
    }
  </div>
}

view Sitter(guest: Guest) {
  <div
    class="sitter"
    inert={planning.is_open}
    draggable="true"
    on.dragstart={dragging.start(:guest(guest.who))}
    data-guest={guest.who.label}
  >
    <button
      class="plain serve"
      aria-label="Serve {guest.who.label}"
      aria-describedby="rounds-{guest.who.name}"
      on.click={presses.press_guest(guest)}
      on.dragover.prevent={}
      on.drop={if hand.held is not :empty { presses.press_guest(guest) }}
    >
      <Rounds guest={guest}/>
      <Figure guest={guest}/>
    </button>
    <NameTag guest={guest}/>
  </div>
}

// The ring around the topic closes as the two become friends.
view Conversation(pair: Pair) {
  live minutes = min(hosting.gathering.bonds.minutes_talked(pair), minutes_to_friendship)

  <div class="conversation">
    <svg class="ring" viewBox="-20 -20 40 40" aria-hidden="true">
      <circle r="20" fill="#fff7e6"/>
      <circle
        class="progress"
        r="16.5"
        pathLength={minutes_to_friendship}
        stroke-dasharray="{@minutes} {minutes_to_friendship}"
      />
    </svg>
    <TopicBadge topic={pair.topic}/>
    if hosting.gathering.bonds.are_friends(pair) {
      <span class="heart" role="img" aria-label="{pair.names()} are friends">
        <Icon name={icons.heart}/>
      </span>
    }
  </div>
}

// Shows how long the guest in hand would wait here, and what they'd talk about.
view SeatChoice(who: Neighbor, seat: Seat) {
  live imagined = hosting.gathering.if_seated(who, seat)

  fn choose() {
    presses.press_seat(seat)
    Window.focus("tag-{who.name}")
  }

  if @imagined is some(imagined) and imagined.guest(who) is some(guest) {
    topics = imagined.company_of(who).filter_map(other => common_topic(who, other))
    <SeatButton
      seat={seat}
      topics={topics}
      minutes={max(imagined.patience(guest), 1)}
      on.click={choose()}
      on.dragover.prevent={}
      on.drop={choose()}
    />
  }
}

// The same for a guest who's still to come, for whom any seat can be kept.
view SeatToKeep(who: Neighbor, seat: Seat) {
  fn choose() {
    hosting.attempt(:plan(:keep_seat(who, seat)))
    planning.open_list()
    Window.focus("keep-{who.name}")
  }

  // The second half of a double click was meant for the list, which was here a moment ago.
  <SeatButton
    seat={seat}
    topics={hosting.gathering.topics_beside(who, seat)}
    minutes={hosting.gathering.forecast(who, seat)}
    on.click={if event.click_count < 2 { choose() }}
  />
}

view SeatButton(seat: Seat, topics: [Topic], minutes: Int, ...button) {
  <button
    class="plain seat-choice"
    class.sociable={not topics.is_empty()}
    aria-label="Seat {seat + 1}"
    aria-describedby="forecast-{seat}"
    ...
  >
    <span class="forecast" id="forecast-{seat}">
      <span class="topics">
        for i, topic in topics key i { <TopicBadge topic={topic}/> }
        if topics.is_empty() { "no talk" }
      </span>
      <b>"{minutes} min"</b>
    </span>
  </button>
}
