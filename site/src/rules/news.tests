import ./afternoon { Arrival, Move }

// Each piece of news, with the minute at which it came.
fn news_over(edit afternoon: Afternoon, minutes: Int) -> List<(Int, News)> {
  var heard = List<(Int, News)>()
  for _ in 0..minutes {
    before = afternoon
    afternoon.pass_minute()
    for news in news_between(before, afternoon) { heard.push((afternoon.now, news)) }
  }

  heard
}

test "an arrival, a boil and cold tea are each news once, whether the tea is in the pot or poured" {
  var afternoon = Afternoon(0, [Arrival { who: :ousmane, at: 5 }])
  afternoon.make(:chore(:brew(0)))
  expect news_over(edit afternoon, 12) == [(5, News.arrived(:ousmane)), (10, News.boiled)]
  afternoon.make(:chore(:sweeten(0)))
  for _ in 0..each(0, 3) { afternoon.make(:chore(:pour(0, :thick))) }
  expect news_over(edit afternoon, 30)
    == [(37, News.went_cold), (39, News.gave_up(:ousmane, :first))]
}

test "the news says who got their kept seat, after all the other news of that minute" {
  var afternoon = Afternoon(0, [
    Arrival { who: :ousmane, at: 0 },
    Arrival { who: :awa, at: 10 },
    Arrival { who: :ibou, at: 10 },
    Arrival { who: :pape, at: 10 },
  ])
  for move in [
    Move.seat(:ousmane, 0), :plan(:keep_seat(:awa, 0)), :plan(:keep_seat(:pape, 1)),
    :chore(:brew(0)),
  ] {
    afternoon.make(move)
  }

  expect news_over(edit afternoon, 11).map(((_, news)) => news) == [
    :arrived(:awa),
    :arrived(:ibou),
    :arrived(:pape),
    :boiled,
    :came_for_kept_seats([:pape], [:awa]),
  ]
}
