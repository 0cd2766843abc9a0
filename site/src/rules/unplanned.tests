// With no seat kept and no word sent, an afternoon goes as it did before there was a list.
import codec
import json
import sha256
import ./advice { advise }
import ./days { Day }
import ./diary { Hosted }

// A digest of the aunt's every move, and of how the courtyard and the mat stood after each minute.
fn digest_of(day: Day, seeds: Int) -> Text {
  var story = ""
  for seed in 0..seeds {
    var hosted = Hosted(day, seed)
    while not hosted.afternoon.is_over() {
      if advise(hosted.afternoon) is some(move) { hosted.make(move) }
      hosted.pass_minute()
      for guest in hosted.afternoon.gathering.guests {
        story.add("{guest.who.name} {guest.is_here()} {guest.seat() else -1} {guest.spare},")
      }
    }

    story.add(json.encode(hosted.diary))
    for pair in hosted.afternoon.gathering.bonds.friendships() { story.add(pair.names()) }
  }

  codec.hex(sha256.sha256(story)).first_bytes(16)
}

// The digests were taken from the version before the list.
test "the three set days and forty random ones go as they always have" {
  (day, seeds, digest) = each(
    (Day.tuesday, 1, "1518ed48792728c4"),
    (Day.friday, 1, "a3038a15a979fc68"),
    (Day.sunday, 1, "6f9bd2083174d64e"),
    (Day.any_day, 40, "e25b4e011c55022f"),
  )
  expect digest_of(day, seeds) == digest
}
