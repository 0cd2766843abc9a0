// The afternoons that there are to host, and who comes to each.
import json { Json }
import random
import ./afternoon { Afternoon, Arrival, sunset }
import ./neighbors { Neighbor }

pub table Day | title: Str             | blurb: Str                       | guest_count: Int | minutes: Int {
  tuesday     | "A quiet Tuesday"      | "Time enough to learn the pots." | 6                | 150
  friday      | "Friday after prayers" | "They come in twos and threes."  | 10               | 180
  sunday      | "Wrestling Sunday"     | "The whole street drops in."     | 15               | 210
  any_day     | "Any other day"        | "Different people every time."   | 12               | 200
}

pub Day is Json

// Who comes, and how many minutes into the afternoon.
type Visit = (Neighbor, Int)

const tuesday_visits: List<Visit> = [
  (:ousmane, 0), (:awa, 0), (:fatou, 6), (:ibou, 26), (:binta, 44), (:lamine, 52),
]

const friday_visits: List<Visit> = [
  (:ousmane, 0), (:modou, 0), (:cheikh, 4), (:khady, 20), (:binta, 23), (:ibou, 44), (:aida, 47),
  (:awa, 50), (:coumba, 82), (:lamine, 88),
]

const sunday_visits: List<Visit> = [
  (:lamine, 0), (:ndeye, 0), (:coumba, 5), (:modou, 15), (:pape, 24), (:aida, 27), (:moussa, 40),
  (:binta, 52), (:yacine, 56), (:cheikh, 70), (:fatou, 82), (:khady, 86), (:ibou, 104),
  (:awa, 120), (:ousmane, 136),
]

fn chance_visits(seed: Int) -> List<Visit> {
  var rng = random.new(seed), visits = List<Visit>(), minute = 0
  for who in rng.sample(Neighbor.all, Day.any_day.guest_count) {
    visits.push((who, minute))
    minute = visits.size * 11 - rng.below(11)
  }

  visits
}

// Only "any other day" depends on the seed.
pub fn Day.begin(self, seed: Int = 0) -> Afternoon {
  visits = match self {
    :tuesday => tuesday_visits
    :friday => friday_visits
    :sunday => sunday_visits
    :any_day => chance_visits(seed)
  }

  start = sunset - @minutes
  Afternoon(start, visits.map(((who, minute)) => Arrival { who, at: start + minute }))
}

test "each day brings as many different guests as it says, with an hour left for the last" (
  seed: Int,
) {
  day = each(Day.all)
  afternoon = day.begin(seed: seed)
  everyone = afternoon.gathering.guests.map(guest => guest.who)
    + afternoon.expected.map(arrival => arrival.who)
  expect everyone.size == day.guest_count and Set.of(everyone).size == day.guest_count
  expect not afternoon.gathering.at_gate().is_empty()
  expect afternoon.expected.all(arrival => arrival.at <= sunset - 60)
}

test "with no word sent, no more than four are ever at the gate" (seed: Int) {
  var afternoon = each(Day.all).begin(seed: seed)
  while not afternoon.is_over() {
    expect afternoon.gathering.at_gate().size <= 4
    afternoon.pass_minute()
  }
}

test "three errands can't bring more than six to the gate, which is all that the page has room for" (
  seed: Int,
) {
  afternoon = each(Day.all).begin(seed: seed)
  visits = afternoon.gathering.guests.map(guest => (guest.who, afternoon.now))
    + afternoon.expected.map(latecomer => (latecomer.who, latecomer.at))
  for now in afternoon.now..sunset {
    there = visits.count(((who, at)) => at <= now < at + who.spare_minutes)
    could_be = visits.count(((who, at)) => at - 10 <= now < at + 10 + who.spare_minutes)
    expect min(there + 3, could_be) <= 6
  }
}
