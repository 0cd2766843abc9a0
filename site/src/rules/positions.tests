// Afternoons that are built without a page, for tests to start from. `open_on`, in steps.tests,
// puts one on the page.
import ./advice { advise }
import ./afternoon { Move }
import ./days { Day }
import ./diary { Hosted }
import ./guest { all_seats }
import ./tea { Foam, Round }

pub fn make_moves(edit hosted: Hosted, moves: [Move]) {
  for move in moves { hosted.make(move) }
}

pub fn pass_until(edit hosted: Hosted, hour: Int, minute: Int) {
  for _ in hosted.afternoon.now..60 * hour + minute { hosted.pass_minute() }
}

// Makes this many of the aunt's moves in each minute. One that's refused fails the test.
pub fn follow_advice(edit hosted: Hosted, minutes: Int, moves_a_minute: Int) {
  for _ in 0..minutes {
    for _ in 0..moves_a_minute {
      if advise(hosted.afternoon) is some(move) { hosted.make(move) }
    }

    hosted.pass_minute()
  }
}

pub fn hosted_by_advice(day: Day, minutes: Int, moves_a_minute: Int, seed: Int = 0) -> Hosted {
  var hosted = Hosted(day, seed)
  follow_advice(edit hosted, minutes, moves_a_minute)
  hosted
}

// It's 16:30 on Tuesday, with Ousmane in seat 1 and Awa in seat 2. The rules count seats from 0.
pub fn seated_tuesday() -> Hosted {
  var hosted = Hosted(:tuesday, 0)
  make_moves(edit hosted, [:seat(:ousmane, 0), :seat(:awa, 1)])
  hosted
}

// It's 16:57 on Tuesday, and Awa and Fatou will both give up at 16:58.
pub fn before_two_give_up() -> Hosted {
  var hosted = seated_tuesday()
  pass_until(edit hosted, 16, 38)
  hosted.make(:seat(:awa, 7))
  pass_until(edit hosted, 16, 57)
  hosted
}

// It's 16:41 on Tuesday, and three glasses have been poured from the blue pot and one from the red.
pub fn with_a_full_tray() -> Hosted {
  var hosted = seated_tuesday()
  for pot in 0..2 { hosted.make(:chore(:brew(pot))) }
  pass_until(edit hosted, 16, 40)
  for pot in 0..2 { hosted.make(:chore(:sweeten(pot))) }
  hosted.pass_minute()
  for pot in [0, 0, 0, 1] { hosted.make(:chore(:pour(pot, :thick))) }
  hosted
}

// It's 16:48 on Tuesday. Glass 1 is from the blue pot, and the rest from the red, which has stewed.
pub fn with_three_stewed_glasses() -> Hosted {
  var hosted = seated_tuesday()
  for pot in 0..2 { hosted.make(:chore(:brew(pot))) }
  pass_until(edit hosted, 16, 47)
  hosted.make(:chore(:sweeten(0)))
  hosted.pass_minute()
  hosted.make(:chore(:sweeten(1)))
  for pot in [0, 1, 1, 1] { hosted.make(:chore(:pour(pot, :thick))) }
  hosted
}

// On Sunday, the blue pot is left this long after this round boils, and is then poured dry into
// three glasses, with no foam, thin foam and thick.
pub fn with_glasses_of(round: Round, minutes_left_on: Int) -> Hosted {
  var hosted = Hosted(:sunday, 0)
  for brewed in Round.all[..round.number] {
    hosted.make(:chore(:brew(0)))
    for _ in 0..brewed.brew_minutes + minutes_left_on { hosted.pass_minute() }
    hosted.make(:chore(:sweeten(0)))
    if brewed != round { hosted.make(:chore(:tip_out(0))) }
  }

  for foam in Foam.all { hosted.make(:chore(:pour(0, foam))) }
  hosted
}

// It's 15:47 on Sunday. Nobody is seated, and Pape and Aïda have been asked to come sooner.
pub fn with_six_at_the_gate() -> Hosted {
  var hosted = Hosted(:sunday, 0)
  hosted.make(:plan(:send_word(:pape, :sooner)))
  pass_until(edit hosted, 15, 40)
  hosted.make(:plan(:send_word(:aida, :sooner)))
  pass_until(edit hosted, 15, 47)
  hosted
}

// It's 16:26 on Sunday. Every seat is taken, and Yacine is at the gate.
pub fn with_full_benches() -> Hosted { hosted_by_advice(:sunday, 56, 1) }

// Keeps seats for those who come last, as many as there are.
pub fn with_seats_kept(take hosted: Hosted) -> Hosted {
  var planned = hosted
  for seat, latecomer in planned.afternoon.expected.reversed() {
    if seat < 8 {
      planned.make(:plan(:keep_seat(latecomer.who, all_seats[seat])))
    }
  }

  planned
}
