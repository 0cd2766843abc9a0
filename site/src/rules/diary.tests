import random
import ./advice { advise }
import ./latecomer { any_plan }
import ./neighbors { Neighbor }

fn read_back(text: Str) -> Hosted? { json.try_decode<Diary>(text)?.relive() }

test "an afternoon that's written down at any point comes back as it stood" (day: Day, seed: Int) {
  var hosted = Hosted(day, seed), rng = random.new(seed)
  for _ in 0..rng.below(240) {
    if advise(hosted.afternoon) is some(move) { hosted.make(move) }

    // These are often refused, which mustn't be written down.
    hosted.make(:plan(any_plan(edit rng, Neighbor.all[rng.below(Neighbor.all.size)]))) catch _ {}
    hosted.make(:chore(:tip_out(rng.below(3)))) catch _ {}
    hosted.make(:chore(:pour_back(rng.below(4)))) catch _ {}
    hosted.pass_minute()
  }

  back = read_back(json.encode(hosted.diary)) else panic("a diary that was kept can be read")
  expect back.afternoon == hosted.afternoon
  expect back.afternoon.gathering.bonds.friendships()
    == hosted.afternoon.gathering.bonds.friendships()
}

test "a diary is refused if the rules would have refused any of it" {
  (brew, ten_minutes) = ([Entry.move(:chore(:brew(0)))], List.filled(10, Entry.minute))
  sweeten = [Entry.move(:chore(:sweeten(0)))]
  (entries, is_allowed) = each(
    (brew + ten_minutes + sweeten, true),
    (brew[..] + sweeten + ten_minutes, false),
    ([Entry.move(:seat(:fatou, 0))] + ten_minutes, false),
    ([Entry.move(:plan(:send_word(:fatou, :later)))] + ten_minutes, true),
    ([Entry.move(:plan(:send_word(:fatou, :sooner)))] + ten_minutes, false),
    (ten_minutes[..] + [Entry.move(:plan(:keep_seat(:fatou, 0)))], false),
    // Binta is the last to give up, at 17:46.
    (List.filled(76, Entry.minute), true),
    (List.filled(77, Entry.minute), false),
  )
  expect (Diary { day: :tuesday, seed: 0, entries }.relive() is not none) == is_allowed
}
