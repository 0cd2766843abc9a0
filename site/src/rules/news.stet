// What happened in the last minute that the host might have missed.
import ./afternoon { Afternoon }
import ./bonds { Pair }
import ./gathering { Gathering }
import ./laws/guests { has_given_up }
import ./neighbors { Neighbor }
import ./tea { Round }
import ./tea_set { TeaSet }

pub type News =
  | arrived(Neighbor)
  | gave_up(Neighbor, waiting_for: Round)
  | befriended(Pair)
  | boiled
  | went_cold
  | came_for_kept_seats(seated: List<Neighbor>, at_gate: List<Neighbor>)

pub fn news_between(before: Afternoon, after: Afternoon) -> List<News> {
  // Nobody who was here leaves short of their three glasses without it being news.
  claim every guest in after.gathering.guests {
    if has_given_up(before.gathering, guest) {
      any round: Round { result.has(:gave_up(guest.who, round)) }
    }
  }

  news_of_guests(before.gathering, after.gathering)
    + news_of_tea(before.tea_set, after.tea_set)
    + news_of_kept_seats(before, after)
}

// A phone shows one piece of news at a time, so this is all one piece.
fn news_of_kept_seats(before: Afternoon, after: Afternoon) -> List<News> {
  came = before.expected
    .filter(latecomer => latecomer.kept_seat is not none)
    .filter_map(latecomer => after.gathering.guest(latecomer.who))
  if came.is_empty() { return [] }
  seated = came.filter(guest => guest.place is not :gate).map(guest => guest.who)
  at_gate = came.filter(guest => guest.place is :gate).map(guest => guest.who)
  [:came_for_kept_seats(seated, at_gate)]
}

fn news_of_guests(before: Gathering, after: Gathering) -> List<News> {
  var news = List<News>()
  for guest in after.guests {
    earlier = before.guest(guest.who) else {
      news.push(:arrived(guest.who))
      continue
    }

    if earlier.is_here() and not guest.is_here() and guest.next_round() is some(round) {
      news.push(:gave_up(guest.who, round))
    }
  }

  for pair in after.bonds.friendships() {
    if not before.bonds.are_friends(pair) { news.push(:befriended(pair)) }
  }

  news
}

fn news_of_tea(before: TeaSet, after: TeaSet) -> List<News> {
  var news = List<News>()
  if boiled_pots(after) > boiled_pots(before) { news.push(:boiled) }
  if hot_glasses(after) < hot_glasses(before) { news.push(:went_cold) }
  news
}

fn boiled_pots(set: TeaSet) -> Int { set.pots.count(pot => pot.has_boiled()) }

fn hot_glasses(set: TeaSet) -> Int {
  set.pots.sum(pot => pot.glasses_left()) + set.glasses.count(glass => glass.tea() is not none)
}
