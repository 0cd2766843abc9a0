// The three rounds of attaya, and what makes a glass of it good.
import json { Json }

pub const hot_minutes = 25
pub const stewing_penalty = 4

pub table Round | number: Int | label: Str     | wolof: Str | taste: Str           | brew_minutes: Int {
  first         | 1           | "First round"  | "Lëwël"    | "strong and bitter"  | 10
  second        | 2           | "Second round" | "Ñaareel"  | "sweet, with mint"   | 8
  third         | 3           | "Third round"  | "Ñetteel"  | "light and sweetest" | 7
}

// The round that comes once `count` of them are over.
pub fn round_after(count: Int) -> Round? {
  claim (result is none) == (count < 0 or count >= 3)
  claim if result is some(round) { round.number == count + 1 }

  match count {
    0 => :first
    1 => :second
    2 => :third
    else => none
  }
}

pub table Foam | label: Str   | minutes: Int {
  flat         | "no foam"    | 4
  thin         | "thin foam"  | 7
  thick        | "thick foam" | 10
}

pub Foam is Json

// How many more minutes some tea stays hot. Cold tea is lost, so no pot or glass ever holds any.
pub type Heat = Int where 1 <= it <= hot_minutes

pub data Tea {
  round: Round,
  is_stewed: Bool = false,
  foam: Foam = :flat,
  hot_for: Heat = hot_minutes,
}

// How many more minutes a guest finds to spare after being handed this.
pub fn Tea.minutes_earned(self) -> Int {
  claim result >= 0

  @foam.minutes - (if @is_stewed { stewing_penalty } else { 0 })
}

// The same tea a minute later, or none if it has gone cold.
pub fn Tea.cooled(self) -> Tea? {
  if @hot_for <= 1 { none } else { Tea { ..self, hot_for: @hot_for - 1 } }
}

expect Tea { round: :first, foam: :thick }.minutes_earned() == 10
expect Tea { round: :first, foam: :thin, is_stewed: true }.minutes_earned() == 3
