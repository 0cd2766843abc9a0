// A record of how afternoons go, as digests of everything that happens in them. One changes only if
// a rule or the aunt's advice does, so don't take it again unless that was meant.
import codec
import json
import random
import sha256
import ./advice { advise }
import ./afternoon { Afternoon, Move }
import ./days { Day }
import ./diary { Hosted }
import ./guest { Guest }
import ./latecomer { any_plan }
import ./positions { follow_advice }
import ./tea { Foam, Tea }

fn digest_of(story: Str) -> Text { codec.hex(sha256.sha256(story)).first_bytes(16) }

fn describe_guest(guest: Guest) -> Text {
  "{guest.who.name} {guest.is_here()} {guest.seat() else -1} {guest.spare}"
}

// The aunt's every move, and how the guests stood after each minute.
fn story_by_the_aunt(day: Day, seeds: Int) -> Text {
  var story = ""
  for seed in 0..seeds {
    var hosted = Hosted(day, seed)
    while not hosted.afternoon.is_over() {
      follow_advice(edit hosted, 1, 1)
      for guest in hosted.afternoon.gathering.guests { story.add("{describe_guest(guest)},") }
    }

    story.add(json.encode(hosted.diary))
    for pair in hosted.afternoon.gathering.bonds.friendships() { story.add(pair.names()) }
  }

  story
}

// These were taken before the game had a list. The aunt keeps no seat and sends no word.
test "the three set days and forty random ones go as they always have" {
  (day, seeds, digest) = each(
    (Day.tuesday, 1, "1518ed48792728c4"),
    (Day.friday, 1, "a3038a15a979fc68"),
    (Day.sunday, 1, "6f9bd2083174d64e"),
    (Day.any_day, 40, "e25b4e011c55022f"),
  )
  expect digest_of(story_by_the_aunt(day, seeds)) == digest
}

// A move that may well be refused. Adding to these would change the digests, so none pours back.
fn careless_move(afternoon: Afternoon, edit rng: random.Rng) -> Move {
  guests = afternoon.gathering.guests
  (who, pot, glass) = (guests[rng.below(guests.size)].who, rng.below(3), rng.below(4))
  moves: List<Move> = [
    :seat(who, rng.below(8)),
    :serve(glass, who),
    :chore(:brew(pot)),
    :chore(:sweeten(pot)),
    :chore(:pour(pot, Foam.all[rng.below(3)])),
    :chore(:tip_out(pot)),
    :chore(:change_leaves(pot)),
    :chore(:rinse(glass)),
    :plan(any_plan(edit rng, afternoon.expected.last()?.who else who)),
  ]
  moves[rng.below(moves.size)]
}

fn describe_tea(tea: Tea) -> Text {
  "{tea.round.name} {tea.is_stewed} {tea.foam.name} {tea.hot_for}"
}

fn how_it_stands(afternoon: Afternoon) -> Text {
  pots = afternoon.tea_set.pots.map(pot => match pot.stage {
    :idle => "idle {pot.rounds_brewed}"
    :brewing(round, burner, minutes) => "{round.name} {burner.name} {minutes}"
    :sweetened(tea, glasses) => "{glasses} {describe_tea(tea)}"
  })

  glasses = afternoon.tea_set.glasses.map(glass => match glass.state {
    :clean => "clean"
    :full(tea, _) => describe_tea(tea)
    :with_guest(minutes) => "with a guest {minutes}"
    :used => "used"
    :rinsing(minutes) => "rinsing {minutes}"
  })

  (pots + glasses + afternoon.gathering.guests.map(describe_guest)).join(",")
}

// Each refusal, and how things stood after each minute, for a host who mixes the aunt's moves with
// moves at random.
fn story_by_a_careless_host(day: Day) -> Text {
  var story = ""
  for seed in 0..10 {
    var afternoon = day.begin(seed: seed), rng = random.new(seed)
    while not afternoon.is_over() {
      if advise(afternoon) is some(move) { afternoon.make(move) }
      afternoon.make(careless_move(afternoon, edit rng)) catch refusal { story.add(refusal.name) }
      afternoon.pass_minute()
      story.add(how_it_stands(afternoon))
    }
  }

  story
}

// These were taken before a glass could be poured back.
test "forty careless afternoons go as they always have" {
  (day, digest) = each(
    (Day.tuesday, "307fe68e101a62f3"),
    (Day.friday, "6afc049c30695743"),
    (Day.sunday, "968d21e7080c2ca7"),
    (Day.any_day, "2c24a0ffc85194b9"),
  )
  expect digest_of(story_by_a_careless_host(day)) == digest
}
