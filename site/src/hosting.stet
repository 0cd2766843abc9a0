// The afternoon that's being hosted. Only this file can begin it, make a move or pass a minute.
import ./announcing { acknowledge, announce, refuse }
import ./clock
import ./hand
import ./pausing
import ./picture_guard
import ./planning
import ./rules/afternoon { Afternoon, Move }
import ./rules/days { Day }
import ./rules/diary { Hosted }
import ./rules/news { news_between }
import ./rules/score { score_of }
import ./saved

// This is none on the first screen.
pub var hosted: Hosted? = none

pub live day = @hosted?.diary.day
pub live is_under_way = @hosted is not none and not @afternoon.is_over()

// The first screen mustn't read these.
pub live afternoon = @hosted?.afternoon else panic("no afternoon is being hosted")
pub live gathering = @afternoon.gathering
pub live tea_set = @afternoon.tea_set
pub live score = score_of(@gathering)

// This runs once, before the page is first drawn.
task bring_back {
  @hosted = saved.diary()?.relive()
  if @is_under_way { pausing.pause() }
}

pub fn begin_afresh(chosen: Day) { begin(chosen, Random.below(1_000_000)) }

// The same guests come, at their original times.
pub fn begin_again() {
  if @hosted is some(last) { begin(last.diary.day, last.diary.seed) }
}

fn begin(chosen: Day, seed: Int) {
  claim if old picture_guard.is_on {
    identical(@hosted, old @hosted) and saved.keep_diary never called
  }

  // A new afternoon has no news, whether shown or waiting.
  claim if not old picture_guard.is_on { announcing.queue.pieces.is_empty() }

  if picture_guard.is_on { return }
  fresh = Hosted(chosen, seed)
  saved.keep_diary(fresh.diary)
  @hosted = fresh
  hand.put_down()
  planning.close_list()
  clock.reset()
  announcing.clear()
}

pub fn leave() {
  claim if old picture_guard.is_on {
    identical(@hosted, old @hosted) and saved.forget_diary never called
  }

  if picture_guard.is_on { return }
  @hosted = none
  hand.put_down()
  pausing.resume()
  saved.forget_diary()
}

// Makes a move, empties the hand and returns true, or else says why it can't be made. A paused game
// takes none, and an open list takes only its own.
pub fn attempt(move: Move) -> ignorable Bool {
  spec is_held_up =
    old pausing.is_paused or (old planning.stage is not :closed and move is not :plan(_))
  claim Afternoon.make.calls.size == if is_held_up { 0 } else { 1 }
  claim before Afternoon.make(_, made) { made == move }
  claim after Hosted.make returned _ { saved.keep_diary called }

  if pausing.is_paused or (planning.is_open and move is not :plan(_)) { return false }
  edit current = @hosted else panic("the first screen has no moves")
  current.make(move) catch refusal {
    refuse(refusal.message)
    return false
  }

  saved.keep_diary(current.diary)
  acknowledge(move)
  hand.put_down()
  true
}

pub fn pass_minute() {
  spec is_stopped = old pausing.is_paused or old planning.stage is not :closed
  claim if is_stopped { identical(@hosted, old @hosted) }
  claim if not is_stopped { saved.keep_diary called }

  if pausing.is_paused or planning.is_open { return }
  before = @afternoon
  edit current = @hosted else panic("the clock runs only in an afternoon")
  current.pass_minute()
  saved.keep_diary(current.diary)
  if not @afternoon.is_over() {
    for news in news_between(before, @afternoon) { announce(news) }
  } else if @day is some(day) {
    picture_guard.start()
    saved.record(day, @score)
  }
}
