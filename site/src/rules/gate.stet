// Who's expected at the gate, and letting them in when they're due.
import ./afternoon { Arrival }
import ./gathering { Gathering }
import ./latecomer { Latecomer }
import ./laws/latecomers { are_first_times, has_come, has_opened_gate, have_no_clash }

// A neighbor who's given two times comes at the first.
pub fn first_times(arrivals: [Arrival]) -> List<Latecomer> {
  proved require every later in 0..arrivals.size {
    every earlier in 0..later { arrivals[earlier].at <= arrivals[later].at }
  }

  claim are_first_times(result, arrivals)

  var expected = List<Latecomer>()
  for arrival in arrivals {
    if expected.all(latecomer => latecomer.who != arrival.who) {
      expected.push(Latecomer { who: arrival.who, at: arrival.at })
    }
  }

  expected
}

pub fn open_gate(edit gathering: Gathering, edit expected: List<Latecomer>, now: Int) {
  proved require have_no_clash(expected)
  proved require every latecomer in expected { not has_come(gathering, latecomer.who) }
  claim identical(gathering.bonds, old gathering.bonds)
  claim has_opened_gate(old gathering, old expected, now, gathering)
  claim every latecomer in old expected {
    has_come(gathering, latecomer.who) == (latecomer.at <= now)
  }

  claim expected == (old expected).filter(latecomer => latecomer.at > now)
  claim have_no_clash(expected)

  for done, latecomer in expected {
    invariant has_opened_gate(old gathering, expected[..done], now, gathering)
    invariant every i, other in expected {
      has_come(gathering, other.who) == (i < done and other.at <= now)
    }

    if latecomer.at <= now { gathering.let_in(latecomer.who, latecomer.kept_seat) }
  }

  // With `retain` here, the prover can't make the sample afternoon that the page's claims need.
  expected = expected.filter(latecomer => latecomer.at > now)
}
