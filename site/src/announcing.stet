// Tells the host what has just happened, in words and in a few notes.
import widgets/toasts
import ./rules/afternoon { Move }
import ./rules/news { News }
import ./sound { Note }

pub fn announce(news: News) {
  sound.pluck(tune_for(news))
  match news {
    :gave_up(who, round) =>
      toasts.show("{who.label} couldn't wait for a {round.name} round, and has left.")
    :befriended(pair) =>
      toasts.show("{pair.names()} have made friends over {pair.topic.label}.", kind: :success)
    :went_cold => toasts.show("Some tea has gone cold.")
    // These two are plain to see.
    :arrived(_) | :boiled => {}
  }
}

fn tune_for(news: News) -> List<Note> {
  match news {
    :arrived(_) => [3, 5]
    :gave_up(_, _) => [4, 2, 1]
    :befriended(_) => [5, 7, 8, 9, 10]
    :boiled => [9, 9, 9]
    :went_cold => [1, 0]
  }
}

pub fn acknowledge(move: Move) {
  match move {
    :serve(_, _) => sound.pluck([8, 10])
    :seat(_, _) => sound.pluck([5])
    :chore(_) | :plan(_) => sound.pluck([3])
  }
}
