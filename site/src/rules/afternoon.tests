fn Afternoon.wait(edit self, minutes: Int) {
  for _ in 0..minutes { @pass_minute() }
}

test "guests come at their own times, however they're listed" {
  var afternoon = Afternoon(900, [
    Arrival { who: :ibou, at: 905 },
    Arrival { who: :awa, at: 900 },
    Arrival { who: :pape, at: 905 },
  ])
  afternoon.wait(4)
  expect afternoon.gathering.at_gate().map(guest => guest.who) == [:awa]
  afternoon.wait(1)
  expect afternoon.gathering.at_gate().map(guest => guest.who) == [:awa, :ibou, :pape]
}

test "an empty courtyard ends the afternoon only if nobody else is coming" {
  var afternoon =
    Afternoon(900, [Arrival { who: :moussa, at: 900 }, Arrival { who: :khady, at: 920 }])
  afternoon.wait(31)
  expect not afternoon.is_over() and afternoon.needs_more_tea()
  afternoon.wait(1)
  expect afternoon.is_over() and not afternoon.needs_more_tea()
}

test "sunset stops the clock and the host" {
  var afternoon = Afternoon(sunset - 5, [Arrival { who: :awa, at: 0 }])
  afternoon.wait(9)
  expect afternoon.now == sunset
  expect afternoon.make(:seat(:awa, 0)) fails Refusal.afternoon_over
}

test "a glass that's refused stays on the tray, and one that's taken can't be served again" {
  var afternoon = Afternoon(900, [Arrival { who: :awa, at: 900 }, Arrival { who: :ibou, at: 900 }])
  afternoon.make(:chore(:brew(0)))
  afternoon.wait(10)
  afternoon.make(:chore(:sweeten(0)))
  afternoon.make(:chore(:pour(0, :thick)))
  expect afternoon.make(:serve(0, :awa)) fails Refusal.not_seated
  afternoon.make(:seat(:awa, 0))
  afternoon.make(:seat(:ibou, 1))
  afternoon.make(:serve(0, :awa))
  expect afternoon.make(:serve(0, :ibou)) fails Refusal.nothing_to_serve
  expect afternoon.gathering.guests.map(guest => guest.drunk.size) == [1, 0]
}

test "a neighbor who's listed twice comes once, and doesn't start again after leaving" {
  again = each(900, 905, 915)
  var afternoon =
    Afternoon(900, [Arrival { who: :moussa, at: 900 }, Arrival { who: :moussa, at: again }])
  afternoon.wait(15)
  expect afternoon.gathering.guests.size == 1 and afternoon.is_over()
}
