// How long each pair of neighbors has talked, and so who has become friends.
import ./neighbors { Neighbor, Topic }

pub const minutes_to_friendship = 30

// Two neighbors, and what they talk about.
pub type Pair {
  pub readonly one: Neighbor,
  pub readonly other: Neighbor,
  pub readonly topic: Topic,
}

// The two are put in a fixed order, so that they're the same pair whichever way round they sit.
pub fn Pair.new(a: Neighbor, b: Neighbor, topic: Topic) -> Pair {
  if Int(a) < Int(b) { Pair { one: a, other: b, topic } } else { Pair { one: b, other: a, topic } }
}

pub fn Pair.names(self) -> Text { "{@one.label} and {@other.label}" }

pub fn Pair.partner_of(self, who: Neighbor) -> Neighbor? {
  if who == @one { return @other }
  if who == @other { return @one }
  none
}

pub type Bonds { minutes: Map<Pair, Int> = Map() }

pub fn Bonds.new() -> Bonds { Bonds {} }

pub fn Bonds.talk_for_a_minute(edit self, pair: Pair) { @minutes.get_or_insert(pair, 0) += 1 }

pub fn Bonds.minutes_talked(self, pair: Pair) -> Int { @minutes.get(pair) else 0 }

pub fn Bonds.are_friends(self, pair: Pair) -> Bool {
  @minutes_talked(pair) >= minutes_to_friendship
}

pub fn Bonds.friendships(self) -> List<Pair> {
  claim every pair: Pair {
    result.has(pair) == (@minutes_talked(pair) >= minutes_to_friendship)
  }

  claim every later in 0..result.size {
    every earlier in 0..later { result[earlier] != result[later] }
  }

  @minutes.keys().filter(pair => @are_friends(pair))
}
