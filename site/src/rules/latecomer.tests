import random
import ./advice { advise }
import ./afternoon { Afternoon, Arrival }
import ./days { Day }
import ./gathering { Gathering }
import ./guest { Place, all_seats }
import ./positions { seated_tuesday }
import ./refusal { Refusal }

fn tuesday() -> Afternoon { seated_tuesday().afternoon }

fn wait_until(edit afternoon: Afternoon, hour: Int, minute: Int) {
  for _ in afternoon.now..hour * 60 + minute { afternoon.pass_minute() }
}

fn kept_seats(afternoon: Afternoon) -> List<(Seat, Neighbor)> {
  all_seats.filter_map(seat => (seat, try afternoon.kept_for(seat)))
}

test "a new choice replaces the guest's old seat, and the seat's old guest" {
  var afternoon = tuesday()
  for (plan, kept) in [
    (Plan.keep_seat(:fatou, 2), [(2, Neighbor.fatou)]),
    (Plan.keep_seat(:fatou, 4), [(4, Neighbor.fatou)]),
    (Plan.keep_seat(:ibou, 4), [(4, Neighbor.ibou)]),
    (Plan.keep_seat(:ibou, 4), [(4, Neighbor.ibou)]),
    (Plan.give_up_seat(:fatou), [(4, Neighbor.ibou)]),
  ] {
    afternoon.make(:plan(plan))
    expect kept_seats(afternoon) == kept.map(((seat, who)) => (all_seats[seat], who))
  }

  afternoon.make(:plan(:give_up_seat(:ibou)))
  expect afternoon == tuesday()
}

test "no seat can be kept for someone who has come, or isn't coming" {
  var afternoon = tuesday()
  expect afternoon.make(
    :plan(:keep_seat(each(Neighbor.awa, Neighbor.pape), 2))
  ) fails Refusal.not_expected
}

test "keeping a seat comes to the same as seating its guest, or trying to, the minute they come" {
  (seat, latecomer) = (each(all_seats), each(tuesday().expected))
  var planned = tuesday(), by_hand = tuesday()
  planned.make(:plan(:keep_seat(latecomer.who, seat)))
  while planned.now < latecomer.at {
    expect planned.gathering == by_hand.gathering and planned.kept_for(seat) == latecomer.who
    planned.pass_minute()
    by_hand.pass_minute()
  }

  by_hand.make(:seat(latecomer.who, seat)) catch _ {}
  expect planned == by_hand and kept_seats(planned) == []
}

test "a seat is free for its guest in the minute that its sitter gives up" {
  (due, place) = each((911, Place.gate), (912, Place.seated(0)))
  var afternoon =
    Afternoon(900, [Arrival { who: :moussa, at: 900 }, Arrival { who: :awa, at: due }])
  afternoon.make(:seat(:moussa, 0))
  afternoon.make(:plan(:keep_seat(:awa, 0)))
  wait_until(edit afternoon, 15, 20)
  expect afternoon.gathering.guest(:awa)?.place == place
}

test "a seat's forecast is what its guest would have on coming, if nobody else had moved" (
  seed: Int,
) {
  var afternoon = Day.sunday.begin(), rng = random.new(seed)
  for _ in 0..rng.below(100) {
    for guest in afternoon.gathering.at_gate() {
      afternoon.make(:seat(guest.who, all_seats[rng.below(8)])) catch _ {}
    }

    afternoon.pass_minute()
  }

  for latecomer in afternoon.expected {
    for seat in all_seats {
      // Whoever is in the seat makes way.
      var imagined = Gathering()
      for guest in afternoon.gathering.guests {
        if guest.seat() is some(own) and own != seat {
          imagined.welcome(guest.who)
          imagined.seat(guest.who, own)
        }
      }

      imagined.welcome(latecomer.who)
      imagined.seat(latecomer.who, seat)
      expect imagined.guest_in(seat).map(guest => imagined.patience(guest))
        == afternoon.gathering.forecast(latecomer.who, seat)
    }
  }
}

test "word is sent only with five minutes' notice of both times, and a refusal changes nothing" {
  // Ibou is due at 16:56.
  (minute, shift, refusal) = each<(Int, Shift, Refusal?)>(
    (41, Shift.sooner, none),
    (42, Shift.sooner, some(Refusal.too_soon)),
    (51, Shift.later, none),
    (52, Shift.later, some(Refusal.nearly_here)),
    (56, Shift.later, some(Refusal.not_expected)),
  )
  var afternoon = tuesday()
  wait_until(edit afternoon, 16, minute)
  before = afternoon
  afternoon.make(:plan(:send_word(:ibou, shift))) catch reason {
    expect reason == refusal and afternoon == before
    return
  }

  expect refusal is none
}

test "a tie keeps the order that the afternoon began with, even after one has passed the other" {
  var afternoon = Afternoon(900, [Arrival { who: :pape, at: 930 }, Arrival { who: :awa, at: 930 }])
  afternoon.make(:plan(:send_word(:pape, :later)))
  expect afternoon.to_come().map(latecomer => latecomer.who) == [:awa, :pape]
  wait_until(edit afternoon, 15, 10)
  afternoon.make(:plan(:send_word(:awa, :later)))
  expect afternoon.to_come().map(latecomer => latecomer.who) == [:pape, :awa]
  wait_until(edit afternoon, 15, 40)
  expect afternoon.gathering.at_gate().map(guest => guest.who) == [:pape, :awa]
}

// Any move from the list, which may well be refused.
pub fn any_plan(edit rng: random.Rng, who: Neighbor) -> Plan {
  plans: List<Plan> = [
    :keep_seat(who, all_seats[rng.below(8)]),
    :keep_seat(who, all_seats[rng.below(8)]),
    :give_up_seat(who),
    :send_word(who, Shift.all[rng.below(2)]),
  ]
  plans[rng.below(plans.size)]
}

test "whatever is planned, each guest comes once, at the time that the list last gave" (
  day: Day,
  seed: Int,
) {
  var afternoon = day.begin(seed: seed), rng = random.new(seed), errands = List<Int>()
  while not afternoon.is_over() {
    plan = any_plan(edit rng, Neighbor.all[rng.below(Neighbor.all.size)])
    _ = {
      afternoon.make(:plan(plan))
      if plan is :send_word(_, _) { errands.push(afternoon.now) }
    } catch _ {}

    if advise(afternoon) is some(move) { afternoon.make(move) }

    (list, already_come) = (afternoon.to_come(), afternoon.gathering.guests.size)
    afternoon.pass_minute()
    expect afternoon.gathering.guests[already_come..].map(guest => guest.who)
      == list.filter(latecomer => latecomer.at == afternoon.now).map(latecomer => latecomer.who)
  }

  expect afternoon.gathering.guests.size == day.guest_count and errands.size <= 3
  for i in 1..errands.size { expect errands[i] >= errands[i - 1] + 10 }
}
