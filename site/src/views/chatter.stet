// Scraps of conversation that the host overhears. They change nothing in the game.
import ../hand
import ../hosting
import ../rules/guest { Seat, all_seats }
import ../rules/neighbors { Topic }

const minutes_per_remark = 4

live turn = hosting.afternoon.now / minutes_per_remark

// One conversation is heard at a time, and they take turns.
live overheard_seat = seat_to_overhear(@turn)

fn seat_to_overhear(number: Int) -> Seat? {
  talking = all_seats.filter(seat => hosting.gathering.talk_after(seat) is not none)
  if talking.is_empty() { none } else { talking[number % talking.size] }
}

pub view Chatter(seat: Seat, topic: Topic) {
  if @overheard_seat == seat and hand.held is :empty {
    lines = remarks_on(topic)
    <q key={@turn} class="remark">{lines[@turn % lines.size]}</q>
  }
}

fn remarks_on(topic: Topic) -> List<Text> {
  match topic {
    :football => [
      "I still know where I stood in 2002.",
      "That was never offside.",
      "Our street will take the navétanes.",
      "My nephew has a better left foot.",
      "I couldn't watch the penalties.",
      "You learn it on sand, or not at all.",
      "Waaw, but who plays in goal?",
    ]
    :wrestling => [
      "Three hours of dancing, ten seconds of bout!",
      "Nobody will match Yékini.",
      "His knee touched. I saw it.",
      "They train on the beach at dawn.",
      "Guédiawaye won't sleep tonight.",
      "It's all in the hips.",
      "He wore his weight in gris-gris.",
    ]
    :music => [
      "Baobab sound best on cassette.",
      "The sabar went on until three.",
      "Hum it again. No, slower.",
      "I saw Youssou before he was anyone.",
      "Even my aunt got up to dance.",
      "That tama really does talk.",
      "Who's playing at the wedding?",
    ]
    :cooking => [
      "The crust is the best of the ceebu jën.",
      "More onions. Always more onions.",
      "Whose mafé? My mother's.",
      "Have you seen the price of oil?",
      "A little mint in the bissap.",
      "Leave the yassa in lemon all night.",
      "Neex na! And the secret?",
    ]
    :sea => [
      "The pirogues came in low today.",
      "A thiof as long as this bench.",
      "The wind will turn by Thursday.",
      "I swam to Gorée once. Nearly.",
      "They go further out every year.",
      "He painted the whole boat himself.",
      "You can smell the swell coming.",
    ]
    :politics => [
      "They promised us that road twice.",
      "Did you hear the minister?",
      "Let the young ones have a turn.",
      "Senghor would have made it rhyme.",
      "The power went in mid-speech.",
      "Déedéet. Read the small print.",
      "You should stand for mayor.",
    ]
  }
}
