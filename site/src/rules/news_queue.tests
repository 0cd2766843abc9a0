// What a phone shows for each of the next beats, by its one letter.
fn on_a_phone(edit queue: NewsQueue, beats: Int) -> Text {
  var shown = ""
  for _ in 0..beats {
    shown.add(queue.foremost()?.words else "-")
    queue.pass_beat()
  }

  shown
}

fn on_a_laptop(queue: NewsQueue) -> Text { queue.in_view().map(piece => piece.words).join("") }

test "a piece by itself stays for five seconds" {
  var queue = NewsQueue()
  queue.post("a", each(PieceKind.all))
  expect on_a_phone(edit queue, 11) == "aaaaaaaaaa-" and 10 * beat == 5s
}

test "news takes turns in the order it came, and the last stays its full time" {
  var queue = NewsQueue()
  for words in ["a", "b", "c", "d"] { queue.post(words, :ordinary) }
  expect on_a_laptop(queue) == "dca"
  expect on_a_phone(edit queue, 26) == "aaaaabbbbbcccccdddddddddd-"
}

test "a refusal goes ahead of other news, which then has the rest of its turn" {
  var queue = NewsQueue()
  queue.post("a", :ordinary)
  expect on_a_phone(edit queue, 2) == "aa"
  for words in ["x", "y", "z"] { queue.post(words, :refusal) }
  expect on_a_laptop(queue) == "zya"
  expect on_a_phone(edit queue, 14) == "zzzzzaaaaaaaa-"
}

test "a fourth refusal replaces the first, and the newest is the last to be shown" {
  var queue = NewsQueue()
  for words in ["w", "x", "y", "z"] { queue.post(words, :refusal) }
  expect queue.pieces.size == 3 and on_a_laptop(queue) == "zyx"
  expect on_a_phone(edit queue, 11) == "zzzzzzzzzz-"
}

type Step = post(PieceKind) | beat

test "whatever is posted and whenever, all news has its turn and the queue empties" (
  steps: List<Step>,
) {
  var queue = NewsQueue(), news = List<Text>(), shown = ""
  for i, step in steps {
    match step {
      :beat => shown.add(on_a_phone(edit queue, 1))
      :post(kind) => {
        queue.post("<{i}>", kind)
        if kind != :refusal { news.push("<{i}>") }
      }
    }
  }

  shown.add(on_a_phone(edit queue, 5 * news.size + 10))
  expect queue.pieces.is_empty()
  for words in news { expect (shown.split_text(words).list().size - 1) * beat > 2s }
}
