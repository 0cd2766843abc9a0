// A guest in the courtyard: their figure, and the tag that says how long they'll wait.
import icons { Icon }
import ../art/head { Mood }
import ../art/person { Person }
import ../art/tea_glass { TeaGlass }
import ../art/topics { TopicBadge }
import ../hand
import ../hosting
import ../rules/guest { Guest }
import ../rules/tea { Round }

const restless_minutes = 8

fn is_restless(guest: Guest) -> Bool {
  not guest.has_had_all_three()
    and not guest.is_sipping()
    and hosting.gathering.patience(guest) <= restless_minutes
}

fn mood_of(guest: Guest) -> Mood {
  if is_restless(guest) { return :restless }
  if guest.is_sipping() or hosting.gathering.conversations(guest) > 0 { :happy } else { :calm }
}

// A guest with company on both sides turns from one to the other.
fn gaze_of(guest: Guest) -> Int {
  seat = guest.seat() else return 0
  match (hosting.gathering.talk_after(seat - 1), hosting.gathering.talk_after(seat)) {
    (none, none) => 0
    (some(_), none) => -1
    (none, some(_)) => 1
    else => if (hosting.afternoon.now / 3 + seat) % 2 == 0 { 1 } else { -1 }
  }
}

pub view Figure(guest: Guest) {
  <svg class="figure" viewBox="-55 -180 110 186" aria-hidden="true">
    <Person
      who={guest.who}
      mood={mood_of(guest)}
      is_standing={guest.place is :gate}
      gaze={gaze_of(guest)}
      glass={if guest.is_sipping() { guest.drunk.last() } else { none }}
    />
  </svg>
}

pub view NameTag(guest: Guest) {
  live who = guest.who
  live minutes = max(hosting.gathering.patience(guest), 1)
  live verb = if guest.place is :gate { "Seat" } else { "Move" }

  <div class="tag" class.restless={is_restless(guest)} class.picked={hand.held == :guest(@who)}>
    <b class="name">{@who.label} <Icon name={icons.arrow_left_right}/></b>
    <span class="topics">
      <TopicBadge topic={@who.topic}/><TopicBadge topic={@who.other_topic}/>
    </span>
    <span class="patience">"{@minutes} min"</span>
    <span class="gauge" style.width="{min(@minutes * 2, 100)}%"></span>
    <button
      id="tag-{@who.name}"
      class="plain"
      aria-label="{@verb} {@who.label}"
      data-tip="{@who.label} {@who.trade}, and loves {@who.topic.label} and {@who.other_topic.label}."
      on.click={hand.pick_up(:guest(@who))}
    ></button>
  </div>
}

// A guest's three rounds, with a tick on each that they've had. It lights up when the next one can
// be served.
pub view Rounds(guest: Guest) {
  live next = if guest.is_sipping() { none } else { guest.next_round() }
  live can_serve = @next is some(round) and match hand.held {
    :glass(held) => hosting.tea_set.glasses[held].tea()?.round == round
    else => hosting.tea_set.glass_of(round) is not none
  }

  <span
    class="rounds"
    class.ready={@can_serve}
    id="rounds-{guest.who.name}"
    role="img"
    aria-label="Has had {guest.drunk.size} of 3"
  >
    for round in Round.all {
      if guest.drunk.has(round) {
        <Icon name={icons.check} class="had"/>
      } else if @next == round {
        <svg class="wanted" viewBox="-22 -58 44 60">
          <TeaGlass round={round} is_numbered={true}/>
        </svg>
      } else {
        <span class="later"></span>
      }
    }
  </span>
}
