// The order in which guests pose for the closing picture.
import ./bonds { Pair }
import ./guest { Guest }

// Each guest is followed by a friend if one is left, so that few garlands cross. A chain of friends
// is begun from its end, where the guest with the fewest is.
pub fn line_up(guests: [Guest], friendships: [Pair]) -> List<Guest> {
  // Everyone is in the picture, just once.
  claim is_permutation(result, guests)

  var waiting =
    guests.sorted_by(guest => friendships.count(pair => pair.partner_of(guest.who) is not none))
  var line = List<Guest>()
  while not waiting.is_empty() {
    invariant is_permutation(line + waiting, guests)

    next = waiting.find_where(
      guest => line.last() is some(last) and are_friends(last, guest, friendships)
    )
    line.push(waiting.remove(next else 0))
  }

  line
}

fn are_friends(a: Guest, b: Guest, friendships: [Pair]) -> Bool {
  friendships.any(pair => pair.partner_of(a.who) == b.who)
}

test "someone with two friends stands between them" {
  guests = [Guest(:awa), Guest(:fatou), Guest(:modou), Guest(:ousmane)]
  friendships = [Pair(:awa, :ousmane, :sea), Pair(:awa, :fatou, :cooking)]
  expect line_up(guests, friendships).map(guest => guest.who) == [:modou, :fatou, :awa, :ousmane]
}
