// Tells the host what has just happened, in words and in a few notes.
import widgets/toasts
import ./rules/afternoon { Move }
import ./rules/neighbors { Neighbor }
import ./rules/news { News }
import ./sound { Note }

pub fn announce(news: News) {
  sound.pluck(tune_for(news))
  match news {
    :gave_up(who, round) =>
      toasts.show("{who.label} couldn't wait for a {round.name} round, and has left.")
    :befriended(pair) =>
      toasts.show("{pair.names()} have made friends over {pair.topic.label}.", kind: :success)
    :went_cold => toasts.show("Some tea has gone cold.")
    :came_for_kept_seats(seated, at_gate) => toasts.show(words_for_kept_seats(seated, at_gate))
    // These two are plain to see.
    :arrived(_) | :boiled => {}
  }
}

fn words_for_kept_seats(seated: [Neighbor], at_gate: [Neighbor]) -> Text {
  var sentences = List<Text>()
  match seated {
    [] => {}
    [who] => sentences.push("{who.label} is in the seat you kept.")
    else => sentences.push("{names_of(seated)} are in the seats you kept.")
  }

  match at_gate {
    [] => {}
    [who] => sentences.push("{who.label}'s seat was taken, so {who.label} is at the gate.")
    else => sentences.push("{names_of(at_gate)} are at the gate, as their seats were taken.")
  }

  sentences.join(" ")
}

fn names_of(several: [Neighbor]) -> Text { several.map(who => "{who.label}").join(" and ") }

fn tune_for(news: News) -> List<Note> {
  match news {
    :arrived(_) => [3, 5]
    :gave_up(_, _) => [4, 2, 1]
    :befriended(_) => [5, 7, 8, 9, 10]
    :boiled => [9, 9, 9]
    :went_cold => [1, 0]
    :came_for_kept_seats(_, _) => []  // Their coming has had its tune.
  }
}

pub fn acknowledge(move: Move) {
  match move {
    :serve(_, _) => sound.pluck([8, 10])
    :seat(_, _) => sound.pluck([5])
    :chore(_) | :plan(_) => sound.pluck([3])
  }
}
