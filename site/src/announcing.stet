// Tells the host what has just happened.
import widgets/toasts
import ./rules/news { News }

pub fn announce(news: News) {
  match news {
    :gave_up(who, round) =>
      toasts.show("{who.label} couldn't wait for a {round.name} round, and has left.")
    :befriended(pair) =>
      toasts.show("{pair.names()} have made friends over {pair.topic.label}.", kind: :success)
    :went_cold => toasts.show("Some tea has gone cold.")
    // These two are plain to see.
    :arrived(_) | :boiled => {}
  }
}
