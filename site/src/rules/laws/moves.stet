// Which of the host's moves are accepted.
import ../afternoon { Afternoon, Move }
import ../gathering { Gathering }
import ../guest { Guest, Seat }
import ../tea { Tea }
import ../tea_set { Chore, TeaSet }
import ./latecomers { can_be_asked }

pub spec fn is_allowed(afternoon: Afternoon, move: Move) -> Bool {
  guests = afternoon.gathering.guests
  match move {
    :chore(chore) => can_be_done(afternoon.tea_set, chore)
    :seat(who, seat) => any guest in guests {
      guest.who == who and can_take_seat(afternoon.gathering, guest, seat)
    }
    :serve(glass, who) => afternoon.tea_set.glasses[glass].state is :full(tea, _)
      and any guest in guests { guest.who == who and would_drink(guest, tea) }
    :plan(:keep_seat(who, _) | :give_up_seat(who)) => any latecomer in afternoon.expected {
      latecomer.who == who
    }
    :plan(:send_word(who, shift)) => any latecomer in afternoon.expected {
      latecomer.who == who and can_be_asked(afternoon, latecomer, shift)
    }
  }
}

spec fn would_drink(guest: Guest, tea: Tea) -> Bool {
  guest.place is :seated(_) and guest.sipping_for <= 0 and tea.round.number == guest.drunk.size + 1
}

spec fn can_take_seat(gathering: Gathering, guest: Guest, seat: Seat) -> Bool {
  match guest.place {
    :seated(_) => true
    :gate => every other in gathering.guests {
      if other.place == :seated(seat) { other.drunk.size == 3 and other.sipping_for <= 0 }
    }
    :gone => false
  }
}

spec fn can_be_done(set: TeaSet, chore: Chore) -> Bool {
  match chore {
    // With two burners for three pots, one of the others has to be off the coals.
    :brew(pot) => set.pots[pot].stage is :idle
      and set.pots[pot].rounds_brewed < 3
      and any i, other in set.pots { i != pot and other.stage is not :brewing(_, _, _) }
    :sweeten(pot) =>
      set.pots[pot].stage is :brewing(round, _, minutes) and minutes >= round.brew_minutes
    :pour(pot, _) => set.pots[pot].stage is :sweetened(_, _)
      and any glass in set.glasses { glass.state is :clean }
    :tip_out(pot) => set.pots[pot].stage is :sweetened(_, _)
    :change_leaves(pot) => set.pots[pot].stage is :idle
    :rinse(glass) => set.glasses[glass].state is :used | :full(_, _)
    :pour_back(glass) => set.glasses[glass].state is :full(_, some(_))
  }
}
