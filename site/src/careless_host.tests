// A host who half listens to the advice, and otherwise presses anything. That reaches stewed and
// cold tea, refusals, swaps and plans, which a good host never sees. The page has to keep up with
// the rules, even though it's reloaded now and then.
import random
import test_tabs { BrowserTab, becomes_true, css, wait }
import ./acting_out { act_out }
import ./rules/advice { advise }
import ./rules/afternoon { Afternoon, Move, clock_time }
import ./rules/days { Day }
import ./rules/guest { all_seats }
import ./rules/latecomer { any_plan }
import ./rules/tea_set { Chore, TeaSet }
import ./screen { expect_ending, expect_screen }
import ./steps { host, time }

with test_tabs

// The moves that the page has a control for, whether or not they'd be accepted.
fn on_offer(afternoon: Afternoon, edit rng: random.Rng) -> List<Move> {
  var moves = chores_on_offer(afternoon.tea_set).map(chore => Move.chore(chore))
  for guest in afternoon.gathering.guests {
    if guest.is_here() { moves.push(:seat(guest.who, all_seats[rng.below(8)])) }
    glass = rng.below(4)
    if guest.seat() is not none and afternoon.tea_set.glasses[glass].tea() is not none {
      moves.push(:serve(glass, guest.who))
    }
  }

  moves
}

fn chores_on_offer(set: TeaSet) -> List<Chore> {
  var chores: List<Chore> = [:rinse(0), :rinse(1), :rinse(2), :rinse(3)]
  for i, glass in set.glasses {
    if glass.tea() is not none { chores.push(:pour_back(i)) }
  }

  for i, pot in set.pots {
    match pot.stage {
      :idle => {
        if pot.rounds_brewed < 3 { chores.push(:brew(i)) }
        if pot.rounds_brewed > 0 { chores.push(:change_leaves(i)) }
      }
      :brewing(_, _, _) => chores.push(:sweeten(i))
      :sweetened(_, _) => chores.extend([:tip_out(i), :pour(i, :flat), :pour(i, :thin)])
    }
  }

  chores
}

fn try_move(tab: BrowserTab, edit afternoon: Afternoon, move: Move) {
  act_out(tab, afternoon, move, :other)
  afternoon.make(move) catch _ {
    // Whatever was picked up stays in hand, to be tried somewhere else.
    expect tab.is_visible(css(".picked"))
      == (move is :seat(_, _) | :serve(_, _) | :chore(:pour_back(_)))
    tab.press("escape")
  }

  expect not tab.is_visible(css(".picked"))
}

fn spend_a_minute(tab: BrowserTab, edit afternoon: Afternoon, edit rng: random.Rng) {
  // The host dozes off for the last quarter of each hour.
  if afternoon.now % 60 >= 45 { return }
  if afternoon.now % 6 == 0 and afternoon.to_come().first() is some(next) {
    try_move(tab, edit afternoon, :plan(any_plan(edit rng, next.who)))
  }

  for _ in 0..3 {
    offered = on_offer(afternoon, edit rng)
    whim = offered[rng.below(offered.size)]
    if not afternoon.needs_more_tea() { return }
    move = if rng.below(4) == 0 { whim } else { advise(afternoon) else continue }
    try_move(tab, edit afternoon, move)
    if move is :chore(:pour(_, _)) { return }
  }
}

fn reload_and_carry_on(tab: BrowserTab, afternoon: Afternoon) {
  tab.reload()
  wait(3s)
  expect time(tab) == clock_time(afternoon.now) and tab.count(css(".piece")) == 0
  tab.click("Carry on")
}

test "the page follows a careless host from the first minute to the picture and the best score" {
  set_time_limit(20m)
  (day, seed) = each((Day.friday, 5), (Day.sunday, 2))
  tab = host(day.title)
  tab.set_frame_rate(20)
  var afternoon = day.begin(), rng = random.new(seed)
  while not afternoon.is_over() {
    expect becomes_true(3s, () => time(tab) == clock_time(afternoon.now))
    spend_a_minute(tab, edit afternoon, edit rng)
    if afternoon.now % 11 == 0 { reload_and_carry_on(tab, afternoon) }
    expect_screen(tab, afternoon)
    afternoon.pass_minute()
  }

  expect becomes_true(3s, () => tab.is_visible("Host it again"))
  expect_ending(tab, day, afternoon.gathering)
  tab.reload()
  expect_ending(tab, day, afternoon.gathering)

  // With a mixed result, no figure can pass for another.
  finished = afternoon.gathering.finished().size
  friendships = afternoon.gathering.bonds.friendships().size
  expect 0 < finished < day.guest_count and friendships > 1 and friendships != finished
  tab.click("Choose another day")
  expect tab.texts(css("[aria-label='{day.title}'] .best"))
    == ["Best: {finished} of {day.guest_count}, and {friendships} friendships"]
}
