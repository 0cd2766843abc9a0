// An afternoon is kept as a diary of all that has happened in it. It's brought back by living
// through that again under the rules, so no diary can bring back an afternoon that breaks them.
import json { Json }
import ./afternoon { Afternoon, Move }
import ./days { Day }
import ./laws/changes { is_a_minute_later, is_after_move }
import ./laws/moves { is_allowed }

pub type Entry = move(Move) | minute
pub Entry is Json

pub data Diary { day: Day, seed: Int, entries: List<Entry> }
pub Diary is Json { is_saved = true }

pub type Hosted { pub readonly diary: Diary, pub readonly afternoon: Afternoon }
  // The diary leaves nothing out.
  claim identical(lived_through(@diary.day, @diary.seed, @diary.entries), some(@afternoon))

// Where these entries lead, or none if the rules don't allow one of them.
spec fn lived_through(day: Day, seed: Int, entries: [Entry]) -> Afternoon? {
  last = entries.last() else return first_minute(day, seed)
  after(try lived_through(day, seed, entries[..entries.size - 1]), last)
}

fn first_minute(day: Day, seed: Int) -> Afternoon? { day.begin(seed: seed) }

fn after(take before: Afternoon, entry: Entry) -> Afternoon? {
  claim (result is none)
    == ((old before).is_over() or (entry is :move(move) and not is_allowed(old before, move)))
  claim if result is some(later) {
    match entry {
      :move(move) => is_after_move(old before, move, later)
      :minute => is_a_minute_later(old before, later)
    }
  }

  if before.is_over() { return none }
  var afternoon = before
  match entry {
    :move(move) => afternoon.make(move) catch _ { return none }
    :minute => afternoon.pass_minute()
  }

  afternoon
}

pub fn Hosted.new(day: Day, seed: Int) -> Hosted {
  Hosted { diary: Diary { day, seed, entries: [] }, afternoon: day.begin(seed: seed) }
}

pub fn Hosted.make(edit self, move: Move) {
  claim if fails { identical(self, old self) } else { @diary.entries.last() == Entry.move(move) }

  @afternoon.make(move)
  @diary.entries.push(:move(move))
}

pub fn Hosted.pass_minute(edit self) {
  if @afternoon.is_over() { return }
  @afternoon.pass_minute()
  @diary.entries.push(:minute)
}

pub fn Diary.relive(self) -> Hosted? {
  claim (result is none) == (lived_through(@day, @seed, @entries) is none)
  claim if result is some(hosted) { hosted.diary == self }

  var afternoon = try first_minute(@day, @seed)
  for at, entry in @entries {
    invariant identical(lived_through(@day, @seed, @entries[..at]), some(afternoon))

    afternoon = try after(afternoon, entry)
  }

  Hosted { diary: self, afternoon }
}

// No move and no minute is lost, and none is added.
pub proof fn comes_back_as_it_stood(hosted: Hosted) {
  claim if hosted.diary.relive() returns back { identical(back, some(hosted)) }
}
