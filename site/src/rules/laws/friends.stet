// The rule of friendship, as all that a minute may add to anyone's talk.
import ../bonds { Pair }
import ../gathering { Gathering }
import ../guest { seat_count }
import ../neighbors { Neighbor }
import ./guests { talks_to }

pub spec fn have_talked_a_minute(before: Gathering, after: Gathering) -> Bool {
  every pair: Pair {
    are_talking = any seat in 0..seat_count { are_talking_at(before, seat, pair) }
    after.bonds.minutes_talked(pair)
      == before.bonds.minutes_talked(pair) + (if are_talking { 1 } else { 0 })
  }
}

// Whether the two are in this seat and the next, and talk about the pair's topic.
pub spec fn are_talking_at(gathering: Gathering, seat: Int, pair: Pair) -> Bool {
  any left in gathering.guests {
    left.place is :seated(own) and own == seat and any right in gathering.guests {
      talks_to(left, 1, right) and is_pair_of(pair, left.who, right.who)
    }
  }
}

spec fn is_pair_of(pair: Pair, a: Neighbor, b: Neighbor) -> Bool {
  (pair.one, pair.other) == (if Int(a) < Int(b) { (a, b) } else { (b, a) })
    and (pair.topic == a.topic or pair.topic == a.other_topic)
    and (pair.topic == b.topic or pair.topic == b.other_topic)
}
