// What a press on a seat, a glass or a seated guest means, which depends on what's in hand. A pot's
// press is in tending.stet.
import ./announcing { refuse }
import ./hand
import ./hosting { attempt }
import ./rules/guest { Guest, Seat }
import ./rules/refusal { Refusal }
import ./rules/tea_set { GlassIndex }

pub fn press_seat(seat: Seat) {
  if hand.held is :guest(who) { attempt(:seat(who, seat)) }
}

pub fn press_glass(index: GlassIndex) {
  match hosting.tea_set.glasses[index].state {
    :full(_, _) => hand.pick_up(:glass(index))
    :used => attempt(:chore(:rinse(index)))
    else => hand.put_down()
  }
}

// Offers the glass in hand, or else one from the tray that has the guest's next round.
pub fn press_guest(guest: Guest) {
  // With a newcomer in hand, a click on this guest was meant for their seat.
  if hand.held is :guest(_) and guest.seat() is some(seat) { return press_seat(seat) }
  if hand.held is :glass(held) { return attempt(:serve(held, guest.who)) }
  round = guest.next_round() else return refuse(Refusal.had_all_three.message)
  if hosting.tea_set.glass_of(round) is some(glass) {
    attempt(:serve(glass, guest.who))
  } else {
    refuse("{guest.who.label} is due a {round.name} round, and there's none on the tray.")
  }
}
