// Who's expected at the gate, and letting them in when they're due.
import ./afternoon { Arrival }
import ./gathering { Gathering, would_give_up }
import ./guest { Place }
import ./latecomer { Latecomer }
import ./laws/guests { has_only_moved }
import ./laws/latecomers { has_come, has_just_come, have_no_clash, is_soonest_first }

// A neighbor who's given two times comes at the first.
pub fn first_times(arrivals: [Arrival]) -> List<Latecomer> {
  proved require every later in 0..arrivals.size {
    every earlier in 0..later { arrivals[earlier].at <= arrivals[later].at }
  }

  claim are_first_times(result, arrivals)

  var expected = List<Latecomer>()
  for arrival in arrivals {
    if expected.all(latecomer => latecomer.who != arrival.who) {
      expected.push(Latecomer { who: arrival.who, at: arrival.at })
    }
  }

  expected
}

spec fn are_first_times(expected: [Latecomer], arrivals: [Arrival]) -> Bool {
  expected.all_distinct(latecomer => latecomer.who)
    and is_soonest_first(expected)
    and every latecomer in expected {
      any arrival in arrivals { latecomer == Latecomer { who: arrival.who, at: arrival.at } }
    }
    and every arrival in arrivals {
      any latecomer in expected { latecomer.who == arrival.who and latecomer.at <= arrival.at }
    }
}

pub fn open_gate(edit gathering: Gathering, edit expected: List<Latecomer>, now: Int) {
  proved require have_no_clash(expected)
  proved require every latecomer in expected { not has_come(gathering, latecomer.who) }
  claim identical(gathering.bonds, old gathering.bonds)
  claim has_opened_gate(old gathering, old expected, now, gathering)
  claim every latecomer in old expected {
    has_come(gathering, latecomer.who) == (latecomer.at <= now)
  }

  claim expected == (old expected).filter(latecomer => latecomer.at > now)
  claim have_no_clash(expected)

  for done, latecomer in expected {
    invariant has_opened_gate(old gathering, expected[..done], now, gathering)
    invariant every i, other in expected {
      has_come(gathering, other.who) == (i < done and other.at <= now)
    }

    if latecomer.at <= now { gathering.let_in(latecomer.who, latecomer.kept_seat) }
  }

  // With `retain` here, the prover can't make the sample afternoon that the page's claims need.
  expected = expected.filter(latecomer => latecomer.at > now)
}

// What has become of the guests, once those of these who are due have come in.
spec fn has_opened_gate(
  before: Gathering,
  expected: [Latecomer],
  now: Int,
  after: Gathering,
) -> Bool {
  after.guests.size >= before.guests.size
    and every i, guest in before.guests {
      is_displaced = any latecomer in expected {
        latecomer.at <= now and would_give_up(guest, latecomer.kept_seat)
      }

      has_only_moved(guest, after.guests[i])
        and after.guests[i].place == if is_displaced { Place.gone } else { guest.place }
    }
    and every i in before.guests.size..after.guests.size {
      has_just_come(after.guests[i], expected, now, after)
    }
}
