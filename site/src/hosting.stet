// The afternoon that's being hosted, the clock that drives it, and what's in the host's hand.
import ./announcing { acknowledge, announce, refuse }
import ./pausing
import ./picture_guard
import ./planning
import ./rules/afternoon { Afternoon, Move }
import ./rules/days { Day }
import ./rules/diary { Hosted }
import ./rules/guest { Guest, Seat }
import ./rules/neighbors { Neighbor }
import ./rules/news { news_between }
import ./rules/refusal { Refusal }
import ./rules/score { score_of }
import ./rules/tea_set { GlassIndex }
import ./saved

pub type Hand = empty | guest(Neighbor) | glass(GlassIndex)

// A guest is there until they go home, and a glass for as long as it has tea in it.
fn Hand.is_in(self, hosted: Hosted?) -> Bool {
  current = hosted?.afternoon else return self is :empty
  match self {
    :empty => true
    :guest(who) => current.gathering.guests.any(guest => guest.who == who and guest.is_here())
    :glass(index) => current.tea_set.glasses[index].tea() is not none
  }
}

// This is none on the first screen.
pub var hosted: Hosted? = none
pub var hand = Hand.empty

// The clock waits for whatever is in hand, so that has to be something that's still there.
tested claim @hand.is_in(@hosted)

// How much of the current minute had gone by when the clock last stopped.
var part_minute = 0s

pub live day = @hosted?.diary.day

// The first screen mustn't read these.
pub live afternoon = @hosted?.afternoon else panic("no afternoon is being hosted")
pub live gathering = @afternoon.gathering
pub live tea_set = @afternoon.tea_set
pub live score = score_of(@gathering)

pub live is_under_way = @hosted is not none and not @afternoon.is_over()

// Time stands still while something is picked up, so it can't leave or go cold in the host's hand.
pub live is_ticking =
  @is_under_way and not pausing.is_paused and not planning.is_open and @hand is :empty

// This runs once, before the page is first drawn.
task bring_back {
  @hosted = saved.diary()?.relive()
  if @is_under_way { pausing.pause() }
}

task run_clock {
  run while @is_ticking

  claim never uses attempt  // The clock makes no move for the host.

  loop {
    await wait_out_the_minute()
    @part_minute = 0s
    pass_minute()
  }
}

fn wait_out_the_minute() {
  // Once the last glass is served, the talk that remains is hurried along.
  length = if @afternoon.needs_more_tea() { saved.pace.minute } else { 250ms }
  started = Clock.monotonic()
  _stopwatch = on_exit(() => @part_minute += Clock.monotonic() - started)
  await sleep(max(length - @part_minute, 0s))
}

fn pass_minute() {
  spec is_stopped = old pausing.is_paused or old planning.stage is not :closed
  claim if is_stopped { identical(@hosted, old @hosted) }
  claim if not is_stopped { saved.keep_diary called }

  if pausing.is_paused or planning.is_open { return }
  before = @afternoon
  edit current = @hosted else panic("the clock runs only in an afternoon")
  current.pass_minute()
  saved.keep_diary(current.diary)
  if not @afternoon.is_over() {
    for news in news_between(before, @afternoon) { announce(news) }
  } else if @day is some(day) {
    picture_guard.start()
    saved.record(day, @score)
  }
}

pub fn begin_afresh(chosen: Day) { begin(chosen, Random.below(1_000_000)) }

// The same guests come, at their original times.
pub fn begin_again() {
  if @hosted is some(last) { begin(last.diary.day, last.diary.seed) }
}

pub fn begin(chosen: Day, seed: Int) {
  claim if old picture_guard.is_on {
    identical(@hosted, old @hosted) and saved.keep_diary never called
  }

  // A new afternoon has no news, whether shown or waiting.
  claim if not old picture_guard.is_on { announcing.queue.pieces.is_empty() }

  if picture_guard.is_on { return }
  fresh = Hosted(chosen, seed)
  saved.keep_diary(fresh.diary)
  @hosted = fresh
  @hand = :empty
  planning.close_list()
  @part_minute = 0s
  announcing.clear()
}

pub fn leave() {
  claim if old picture_guard.is_on {
    identical(@hosted, old @hosted) and saved.forget_diary never called
  }

  if picture_guard.is_on { return }
  @hosted = none
  @hand = :empty
  pausing.resume()
  saved.forget_diary()
}

// Makes a move, empties the hand and returns true, or else says why it can't be made. A paused game
// takes none, and an open list takes only its own.
pub fn attempt(move: Move) -> ignorable Bool {
  spec is_held_up =
    old pausing.is_paused or (old planning.stage is not :closed and move is not :plan(_))
  claim Afternoon.make.calls.size == if is_held_up { 0 } else { 1 }
  claim before Afternoon.make(_, made) { made == move }
  claim after Hosted.make returned _ { saved.keep_diary called }

  if pausing.is_paused or (planning.is_open and move is not :plan(_)) { return false }
  edit current = @hosted else panic("the first screen has no moves")
  current.make(move) catch refusal {
    refuse(refusal.message)
    return false
  }

  saved.keep_diary(current.diary)
  acknowledge(move)
  @hand = :empty
  true
}

// Picking up what's already in hand puts it down.
pub fn pick_up(thing: Hand) {
  claim @hand == old @hand or @hand.is_in(@hosted)
  claim if old planning.stage is not :closed { @hand == old @hand }

  // A drag gets here a frame after it begins, and a minute may have ended in between.
  if planning.is_open or not thing.is_in(@hosted) { return }
  @hand = if @hand == thing { :empty } else { thing }
}

pub fn put_down() { @hand = :empty }

pub fn choose_seat(seat: Seat) {
  if @hand is :guest(who) { attempt(:seat(who, seat)) }
}

pub fn choose_glass(index: GlassIndex) {
  match @tea_set.glasses[index].state {
    :full(_, _) => pick_up(:glass(index))
    :used => attempt(:chore(:rinse(index)))
    else => put_down()
  }
}

// Offers the glass in hand, or else one from the tray that has the guest's next round.
pub fn serve(guest: Guest) {
  // With a newcomer in hand, a click on this guest was meant for their seat.
  if @hand is :guest(_) and guest.seat() is some(seat) { return choose_seat(seat) }
  if @hand is :glass(held) { return attempt(:serve(held, guest.who)) }
  round = guest.next_round() else return refuse(Refusal.had_all_three.message)
  if @tea_set.glass_of(round) is some(glass) {
    attempt(:serve(glass, guest.who))
  } else {
    refuse("{guest.who.label} is due a {round.name} round, and there's none on the tray.")
  }
}
