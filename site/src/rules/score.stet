// How well an afternoon went.
import json { Json }
import ./gathering { Gathering }

// Scores compare by the guests who had all three, and then by friendships.
pub data Score { finished: Int, friendships: Int }
pub Score is Ordered
pub Score is Json

pub fn score_of(gathering: Gathering) -> Score {
  claim result.finished == gathering.guests.count(guest => guest.drunk.size == 3)
  claim result.friendships == gathering.bonds.friendships().size

  Score { finished: gathering.finished().size, friendships: gathering.bonds.friendships().size }
}

pub fn Score.friendships_in_words(self) -> Text {
  @friendships.with_noun("friendship", "friendships")
}

expect Score { finished: 3, friendships: 0 } > Score { finished: 2, friendships: 9 }
expect Score { finished: 3, friendships: 1 } > Score { finished: 3, friendships: 0 }
