// Reads the whole screen back, and compares it with the afternoon that it should be showing.
import test_tabs { BrowserTab, css }
import ./art/head { Mood }
import ./art/tea_glass { tea_color }
import ./rules/afternoon { Afternoon, Move, clock_time }
import ./rules/days { Day }
import ./rules/gathering { Gathering }
import ./rules/glass { Glass }
import ./rules/guest { Guest, all_seats }
import ./rules/neighbors { Neighbor }
import ./rules/pot { Burner, Pot }
import ./rules/tea { Round, Tea }
import ./rules/tea_set { GlassIndex, TeaSet }

pub fn expect_screen(tab: BrowserTab, afternoon: Afternoon) {
  expect_tally(tab, afternoon)
  expect_places(tab, afternoon.gathering)
  expect_kept_seats(tab, afternoon)
  expect_patience(tab, afternoon.gathering)
  expect_rounds(tab, afternoon)
  expect_talk(tab, afternoon.gathering)
  expect_pots(tab, afternoon.tea_set)
  expect_stove(tab, afternoon.tea_set)
  expect_tray(tab, afternoon.tea_set)
}

fn expect_tally(tab: BrowserTab, afternoon: Afternoon) {
  (guests, to_come) = (afternoon.gathering.guests, afternoon.expected.size)
  expect tab.texts(css(".to-come, .tally li")) == [
    match afternoon.expected.min_by(arrival => arrival.at) {
      some(next) => "{to_come} to come: {next.who.label} in {next.at - afternoon.now} min"
      none => "Nobody left to come"
    },
    "{guests.count(guest => guest.drunk.size == 3)} of {guests.size + to_come} had all three",
    afternoon.gathering.bonds.friendships().size.with_noun("friendship", "friendships"),
  ]
}

// The page has those at the gate first, and then the benches from left to right.
fn in_view(gathering: Gathering) -> List<Guest> {
  gathering.guests.filter(guest => guest.place is :gate)
    + all_seats.filter_map(seat => gathering.guest_in(seat))
}

fn names(gathering: Gathering, is_meant: fn(Guest) -> Bool) -> List<Text> {
  in_view(gathering).filter(is_meant).map(guest => "{guest.who.label}")
}

fn drawn_with(tab: BrowserTab, part: Str) -> List<Text> {
  tab.texts(css("[data-guest]:has({part}) .name"))
}

fn expect_places(tab: BrowserTab, gathering: Gathering) {
  expect tab.texts(css(".gateway .name")) == names(gathering, guest => guest.place is :gate)
  taken = all_seats.filter(seat => gathering.guest_in(seat) is not none)
  places = [".gateway .name"] + taken.map(seat => "[data-seat='{seat + 1}'] .name")
  expect tab.texts(css(places.join(", "))) == names(gathering, _ => true)
}

fn expect_kept_seats(tab: BrowserTab, afternoon: Afternoon) {
  kept = all_seats.filter_map(seat => (seat, try afternoon.kept_for(seat)))
  expect tab.count(css(".kept")) == kept.size
  for (seat, who) in kept {
    expect tab.texts(css("[data-seat='{seat + 1}'] .kept")) == ["For {who.label}"]
  }
}

pub fn expect_list(tab: BrowserTab, afternoon: Afternoon) {
  expect tab.texts(css(".guest-list :is(.who, .time, .spare, [id^=keep-])"))
    == afternoon.to_come().flat_map(latecomer => {
      name = latecomer.who.label
      seat = latecomer.kept_seat.map(seat => "Seat {seat + 1} kept") else "Keep a seat"
      ["{name}", clock_time(latecomer.at), "{latecomer.who.spare_minutes} min", "{seat} for {name}"]
    })
}

fn is_about_to_give_up(gathering: Gathering, guest: Guest) -> Bool {
  guest.drunk.size < 3 and guest.sipping_for == 0 and gathering.patience(guest) <= 8
}

fn is_content(gathering: Gathering, guest: Guest) -> Bool {
  is_occupied = guest.sipping_for > 0 or gathering.conversations(guest) > 0
  is_occupied and not is_about_to_give_up(gathering, guest)
}

fn expect_patience(tab: BrowserTab, gathering: Gathering) {
  // Someone whose third glass earned nothing still stays for the minute after their sip.
  expect tab.texts(css(".patience"))
    == in_view(gathering).map(guest => "{max(gathering.patience(guest), 1)} min")

  restless = names(gathering, guest => is_about_to_give_up(gathering, guest))
  expect tab.texts(css(".restless .name")) == restless
  expect drawn_with(tab, "[d='{Mood.restless.mouth}']") == restless
  expect drawn_with(tab, "[d='{Mood.happy.mouth}']")
    == names(gathering, guest => is_content(gathering, guest))
}

fn expect_rounds(tab: BrowserTab, afternoon: Afternoon) {
  gathering = afternoon.gathering
  for round in Round.all {
    (mark, tea) = (".rounds > :nth-child({round.number})", ".tea[fill='{tea_color(round)}']")
    expect drawn_with(tab, "{mark}.had")
      == names(gathering, guest => guest.drunk.size >= round.number)
    expect drawn_with(tab, "[aria-label='Has had {round.number} of 3']")
      == names(gathering, guest => guest.drunk.size == round.number)
    expect drawn_with(tab, "{mark}.wanted {tea}")
      == names(gathering, guest => is_waiting_for(guest, round))
    expect drawn_with(tab, ".raised-arm {tea}")
      == names(gathering, guest => guest.sipping_for > 0 and guest.drunk.size == round.number)
  }

  expect drawn_with(tab, ".ready")
    == names(gathering, guest => would_take_a_glass(afternoon, guest))
}

fn is_waiting_for(guest: Guest, round: Round) -> Bool {
  guest.place is :seated(_) and guest.sipping_for == 0 and guest.drunk.size == round.number - 1
}

fn after_move(afternoon: Afternoon, move: Move) -> Afternoon? {
  var tried = afternoon
  tried.make(move) catch _ { return none }
  tried
}

fn would_take_a_glass(afternoon: Afternoon, guest: Guest) -> Bool {
  [0, 1, 2, 3].any(glass => after_move(afternoon, :serve(glass, guest.who)) is not none)
}

fn expect_talk(tab: BrowserTab, gathering: Gathering) {
  talks = all_seats.filter_map(seat => (seat, try gathering.talk_after(seat)))
  expect tab.count(css(".conversation")) == talks.size
  expect tab.count(css(".remark")) == min(talks.size, 1)
  for (seat, pair) in talks {
    minutes = gathering.bonds.minutes_talked(pair)
    talk = "[data-seat='{seat + 1}'] .conversation:has([aria-label='{pair.topic.label}'])"
    ring = css("{talk} .progress")
    expect tab.attribute(ring, "pathLength") == "30"
    expect tab.attribute(ring, "stroke-dasharray") == "{min(minutes, 30)} 30"
    expect tab.is_visible(css("{talk} .heart")) == (minutes >= 30)
  }
}

const colors: List<Text> = ["blue", "red", "green"]

fn step_of(pot: Pot) -> Text {
  match pot.stage {
    :idle if pot.rounds_brewed == 3 => "Change the leaves"
    :idle => "Brew {Round.all[pot.rounds_brewed].name} round"
    :brewing(round, _, minutes) if minutes >= round.brew_minutes => "Sweeten"
    :brewing(_, _, _) => "Brewing…"
    :sweetened(_, _) => "Hold to pour"
  }
}

fn other_steps_of(pot: Pot) -> List<Text> {
  match pot.stage {
    :sweetened(_, _) => ["Tip out"]
    :idle if pot.rounds_brewed > 0 => ["New leaves"]
    else => []
  }
}

fn expect_pots(tab: BrowserTab, set: TeaSet) {
  steps = set.pots.map(step_of)
  expect tab.texts(css(".step")) == steps
  expect tab.texts(css(".step.urgent")) == steps.filter(step => step == "Sweeten")
  expect tab.texts(css(".step.waiting")) == steps.filter(step => step == "Brewing…")
  for i, pot in set.pots {
    card = "#pot-{colors[i]}"
    expect tab.count(css("{card} .spent")) == pot.rounds_brewed
    expect tab.texts(css("{card} .other-steps > :not([disabled])")) == other_steps_of(pot)
    if pot.stage is :sweetened(tea, glasses) {
      words = tab.texts(css("{card} .condition"))[0]
      expect words.starts_with("{glasses} glass") and words.contains("stewed") == tea.is_stewed
      expect words.ends_with("{tea.round.name} round, hot for {tea.hot_for} min.")
    }
  }
}

fn expect_stove(tab: BrowserTab, set: TeaSet) {
  for (burner, x) in [(Burner.left, 260), (Burner.right, 520)] {
    expect tab.is_visible(css(".stove > [transform='translate({x} 136)'] .glow"))
      == set.pots.any(pot => pot.burner() == burner)
  }

  for i, pot in set.pots {
    expect tab.is_visible(css(".teapot-{colors[i]} .rattling")) == pot.has_boiled()
    expect tab.is_visible(css(".teapot-{colors[i]} .steam"))
      == (pot.has_boiled() or pot.stage is :sweetened(_, _))
  }
}

// A glass's caption, and a part that only its own picture has.
fn look_of(glass: Glass) -> (Text, Text) {
  match glass.state {
    :clean => ("Clean", ".idle svg > :nth-child(2):last-child")
    :full(Tea { round, is_stewed, foam, hot_for }, _) => (
      "{round.label} {if is_stewed { "stewed " } else { "" }}{foam.label}, hot {hot_for} min",
      ":not(.idle) .tea[fill='{tea_color(round)}']",
    )
    :with_guest(_) => ("With a guest", ".idle [stroke-dasharray]")
    :used => ("Rinse", ".used [fill='#6b3a1a']")
    :rinsing(_) => ("Rinsing…", ".idle [fill='#9fe0f5']")
  }
}

fn expect_tray(tab: BrowserTab, set: TeaSet) {
  expect tab.texts(css(".tray .caption")) == set.glasses.map(glass => look_of(glass).0)

  // Only a full glass can be dragged, and each has its round's number on it.
  numbers = set.glasses.filter_map(glass => "{(try glass.tea()).round.number}")
  expect tab.texts(css(".tray [draggable=true] text")) == numbers
  expect tab.count(css(".tray [draggable=true]")) == numbers.size
  for i, glass in set.glasses {
    expect tab.is_visible(css("[aria-label='Glass {i + 1}']{look_of(glass).1}"))
  }
}

// With a guest in hand, each seat that they may take says what would come of it. The aunt asks for
// a seat only if there is one.
pub fn expect_forecasts(tab: BrowserTab, afternoon: Afternoon, who: Neighbor) {
  expect tab.texts(css(".picked .name")) == [who.label]
  has_a_choice = all_seats.any(seat => after_move(afternoon, :seat(who, seat)) is not none)
  expect tab.has_text(css(".hint"), "Choose a seat for {who.label}") == has_a_choice
  for seat in all_seats {
    choice = "[data-seat='{seat + 1}'] .seat-choice"
    seated = after_move(afternoon, :seat(who, seat))?.gathering else {
      expect not tab.is_visible(css(choice))
      continue
    }

    guest = seated.guest_in(seat) else panic("they've just sat down there")
    expect tab.texts(css("{choice} b")) == ["{max(seated.patience(guest), 1)} min"]
    expect tab.count(css("{choice} .topic")) == seated.conversations(guest)
    expect tab.is_visible(css("{choice}.sociable")) == (seated.conversations(guest) > 0)
    for pair in [seat - 1, seat].filter_map(left => seated.talk_after(left)) {
      expect tab.is_visible(css("{choice} [aria-label='{pair.topic.label}']"))
    }
  }
}

// With a glass in hand, a bubble is lit only if its guest would take that one, and "Pour back" is
// dimmed only if it would be refused.
pub fn expect_glass_in_hand(tab: BrowserTab, afternoon: Afternoon, glass: GlassIndex) {
  expect tab.name_of(css(".picked")) == "Glass {glass + 1}"
  expect tab.texts(css(".ways-to-empty button")) == ["Pour back", "Pour away"]
  expect tab.is_visible(css(".refused"))
    == (after_move(afternoon, :chore(:pour_back(glass))) is none)
  expect drawn_with(tab, ".ready") == names(
    afternoon.gathering,
    guest => after_move(afternoon, :serve(glass, guest.who)) is not none,
  )
}

pub fn expect_ending(tab: BrowserTab, day: Day, gathering: Gathering) {
  (guests, friends) = (gathering.guests, gathering.bonds.friendships())
  stayed = guests.filter(guest => guest.drunk.size == 3).map(guest => "{guest.who.label}")
  others = guests
    .filter(guest => guest.drunk.size < 3)
    .map(guest => "{guest.who.label} ({guest.drunk.size})")
  expect tab.texts(css("#stayed p")) == ["{stayed.join(", ")}."]
  expect tab.texts(css("#others p")) == ["{others.join(", ")}."]
  expect tab.texts(css("#friends li, #friends p"))
    == friends.map(pair => "{pair.one.label} and {pair.other.label}")
  expect tab.texts(css("#portrait > text")) == [
    "{day.title}: {stayed.size} of {guests.size} stayed for all three, and {friends.size} friendships began.",
  ]

  for guest in guests {
    sitter = "[data-guest='{guest.who.label}']"
    expect tab.texts(css("{sitter} > text")) == [guest.who.label]
    expect tab.is_visible(css("{sitter} .stayed")) == (guest.drunk.size == 3)
    for round in Round.all {
      expect tab.is_visible(css("{sitter} > [opacity='1'] > .tea[fill='{tea_color(round)}']"))
        == (guest.drunk.size >= round.number)
    }
  }

  expect tab.count(css(".garland")) == friends.size
  for i, pair in friends {
    badge = "#friends li:nth-child({i + 1}) .topic"
    expect tab.name_of(css(badge)) == pair.topic.label
    icon = tab.attribute(css("{badge} path:first-of-type"), "d") else panic("an icon has a path")
    (from, to) = (x_in_picture(tab, pair.one), x_in_picture(tab, pair.other))
    garland = "[data-topic={pair.topic.name}]:has([d='{icon}'])"
    expect tab.is_visible(css("{garland} .cord[d^='M{from} '][d*=' {to} ']"))
  }
}

fn x_in_picture(tab: BrowserTab, who: Neighbor) -> Text {
  place = tab.attribute(css("[data-guest='{who.label}']"), "transform")
    else panic("each guest is put in place by a transform")
  place.replace("translate(", "").cut(' ').0
}
