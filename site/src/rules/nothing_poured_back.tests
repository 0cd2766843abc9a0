// With nothing poured back, an afternoon goes as it did before a glass could be.
import codec
import random
import sha256
import ./advice { advise }
import ./afternoon { Afternoon, Move }
import ./days { Day }
import ./latecomer { any_plan }
import ./tea { Foam, Tea }

// One of the moves that there were then, which may well be refused.
fn old_move(afternoon: Afternoon, edit rng: random.Rng) -> Move {
  guests = afternoon.gathering.guests
  (who, pot, glass) = (guests[rng.below(guests.size)].who, rng.below(3), rng.below(4))
  moves: List<Move> = [
    :seat(who, rng.below(8)),
    :serve(glass, who),
    :chore(:brew(pot)),
    :chore(:sweeten(pot)),
    :chore(:pour(pot, Foam.all[rng.below(3)])),
    :chore(:tip_out(pot)),
    :chore(:change_leaves(pot)),
    :chore(:rinse(glass)),
    :plan(any_plan(edit rng, afternoon.expected.last()?.who else who)),
  ]
  moves[rng.below(moves.size)]
}

fn describe(tea: Tea) -> Text {
  "{tea.round.name} {tea.is_stewed} {tea.foam.name} {tea.hot_for}"
}

fn how_it_stands(afternoon: Afternoon) -> Text {
  pots = afternoon.tea_set.pots.map(pot => match pot.stage {
    :idle => "idle {pot.rounds_brewed}"
    :brewing(round, burner, minutes) => "{round.name} {burner.name} {minutes}"
    :sweetened(tea, glasses) => "{glasses} {describe(tea)}"
  })

  glasses = afternoon.tea_set.glasses.map(glass => match glass.state {
    :clean => "clean"
    :full(tea, _) => describe(tea)
    :with_guest(minutes) => "with a guest {minutes}"
    :used => "used"
    :rinsing(minutes) => "rinsing {minutes}"
  })

  guests = afternoon.gathering.guests.map(
    guest => "{guest.who.name} {guest.is_here()} {guest.seat() else -1} {guest.spare}"
  )
  (pots + glasses + guests).join(",")
}

// A digest of each refusal, and of how things stood after each minute, for a host who mixes the
// aunt's moves with moves at random.
fn digest_of(day: Day) -> Text {
  var story = ""
  for seed in 0..10 {
    var afternoon = day.begin(seed: seed), rng = random.new(seed)
    while not afternoon.is_over() {
      if advise(afternoon) is some(move) { afternoon.make(move) }
      afternoon.make(old_move(afternoon, edit rng)) catch refusal { story.add(refusal.name) }
      afternoon.pass_minute()
      story.add(how_it_stands(afternoon))
    }
  }

  codec.hex(sha256.sha256(story)).first_bytes(16)
}

// The digests were taken from the version before "Pour back".
test "forty careless afternoons go as they always have" {
  (day, digest) = each(
    (Day.tuesday, "307fe68e101a62f3"),
    (Day.friday, "6afc049c30695743"),
    (Day.sunday, "968d21e7080c2ca7"),
    (Day.any_day, "2c24a0ffc85194b9"),
  )
  expect digest_of(day) == digest
}
