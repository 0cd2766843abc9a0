fn seated(places: [(Neighbor, Int)]) -> Gathering {
  var gathering = Gathering()
  for (who, seat) in places {
    gathering.welcome(who)
    gathering.seat(who, seat)
  }

  gathering
}

fn Gathering.wait(edit self, minutes: Int) {
  for _ in 0..minutes { @pass_minute() }
}

fn Gathering.patience_of(self, who: Neighbor) -> Int? { @patience(try @guest(who)) }

fn Gathering.place_of(self, who: Neighbor) -> Place? { @guest(who)?.place }

test "only a shared topic in the very next seat lengthens a wait" {
  // Moussa talks football with Ibou and politics with Ousmane, and has nothing to say to Awa.
  expect seated([(:moussa, 1), (:awa, 2)]).patience_of(:moussa) == 12
  expect seated([(:moussa, 1), (:ibou, 3)]).patience_of(:moussa) == 12
  expect seated([(:moussa, 3), (:ibou, 4)]).patience_of(:moussa) == 12
  expect seated([(:moussa, 1), (:ibou, each(0, 2))]).patience_of(:moussa) == 24
  expect seated([(:ousmane, 5), (:moussa, 6), (:ibou, 7)]).patience_of(:moussa) == 36
}

test "when a guest's company leaves, the rest of their time runs at full speed" {
  var gathering = seated([(:moussa, 0), (:ibou, 1)])
  gathering.wait(23)
  expect gathering.place_of(:moussa) == Place.seated(0)
  gathering.wait(1)
  expect gathering.place_of(:moussa) == Place.gone
  expect gathering.patience_of(:ibou) == 26 - 12
  expect gathering.seat(:moussa, 0) fails Refusal.not_here
}

test "thirty minutes of talk make friends, even if the two swap seats halfway" {
  var gathering = seated([(:awa, 0), (:ousmane, 1), (:ibou, 2)])
  gathering.wait(15)
  gathering.seat(:awa, 1)
  expect gathering.place_of(:ousmane) == Place.seated(0)
  gathering.wait(14)
  expect gathering.bonds.friendships().is_empty()
  gathering.wait(1)
  expect gathering.bonds.friendships() == [Pair(:awa, :ousmane, :sea)]
}

test "only a guest who has finished the third glass gives up their seat" {
  var gathering = seated([(:awa, 0)])
  gathering.welcome(:binta)
  for tea in [Tea { round: :first }, Tea { round: :second }, Tea { round: :third }] {
    gathering.serve(:awa, tea)
    expect gathering.seat(:binta, 0) fails Refusal.seat_taken
    gathering.wait(5)
  }

  gathering.seat(:binta, 0)
  expect gathering.place_of(:awa) == Place.gone
}

test "a change of seat neither ends a sip nor gives back any spare time" {
  var gathering = seated([(:awa, 0), (:moussa, 5)])
  gathering.wait(3)
  gathering.serve(:awa, Tea { round: :first })
  (who, seat) = each((Neighbor.awa, 2), (Neighbor.moussa, 0))
  gathering.seat(who, seat)
  expect gathering.serve(:awa, Tea { round: :second }) fails Refusal.still_sipping
  expect gathering.patience_of(:awa) == 24 - 3 + 4
}
