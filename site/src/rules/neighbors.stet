// The people who live around the courtyard.
import json { Json }

pub table Topic | label: Str {
  football      | "football"
  wrestling     | "wrestling"
  music         | "music"
  cooking       | "cooking"
  sea           | "the sea"
  politics      | "politics"
}

// Each of them loves a different pair of topics, and drops by with a few minutes to spare.
pub table Neighbor | label: Str | trade: Str | topic: Topic | other_topic: Topic
    | spare_minutes: Int {
  awa     | "Awa"     | "sells fish"               | :sea       | :cooking   | 24
  moussa  | "Moussa"  | "drives a taxi"            | :football  | :politics  | 12
  fatou   | "Fatou"   | "is a tailor"              | :music     | :cooking   | 22
  ibou    | "Ibou"    | "is a student"             | :football  | :music     | 26
  khady   | "Khady"   | "is a nurse"               | :politics  | :cooking   | 12
  lamine  | "Lamine"  | "fishes off Yoff"          | :sea       | :wrestling | 22
  ndeye   | "Ndèye"   | "braids hair"              | :music     | :wrestling | 18
  ousmane | "Ousmane" | "used to teach"            | :politics  | :sea       | 34
  coumba  | "Coumba"  | "keeps a shop"             | :football  | :cooking   | 14
  modou   | "Modou"   | "is a mechanic"            | :football  | :wrestling | 18
  aida    | "Aïda"    | "works in radio"           | :music     | :politics  | 14
  pape    | "Pape"    | "plays the sabar"          | :music     | :sea       | 20
  binta   | "Binta"   | "has twelve grandchildren" | :wrestling | :cooking   | 32
  cheikh  | "Cheikh"  | "carries the post"         | :wrestling | :politics  | 16
  yacine  | "Yacine"  | "surfs at Ngor"            | :football  | :sea       | 18
}

pub Neighbor is Json

pub fn Neighbor.loves(self, topic: Topic) -> Bool { topic == @topic or topic == @other_topic }

pub fn common_topic(a: Neighbor, b: Neighbor) -> Topic? {
  claim if result is some(topic) { a.loves(topic) and b.loves(topic) }
  claim if result is none {
    every topic: Topic { not (a.loves(topic) and b.loves(topic)) }
  }

  if b.loves(a.topic) { a.topic } else if b.loves(a.other_topic) { a.other_topic } else { none }
}

expect common_topic(:awa, :fatou) == Topic.cooking
expect common_topic(:awa, :ibou) is none
