// What a phone shows for each of the next beats, by its one letter.
fn on_a_phone(edit board: Noticeboard, beats: Int) -> Text {
  var shown = ""
  for _ in 0..beats {
    shown.add(board.foremost()?.words else "-")
    board.pass_beat()
  }

  shown
}

fn on_a_laptop(board: Noticeboard) -> Text { board.in_view().map(notice => notice.words).join("") }

test "a notice by itself stays for five seconds" {
  var board = Noticeboard()
  board.post("a", each(Kind.all))
  expect on_a_phone(edit board, 11) == "aaaaaaaaaa-" and 10 * beat == 5s
}

test "news takes turns in the order it came, and the last stays its full time" {
  var board = Noticeboard()
  for words in ["a", "b", "c", "d"] { board.post(words, :news) }
  expect on_a_laptop(board) == "dca"
  expect on_a_phone(edit board, 26) == "aaaaabbbbbcccccdddddddddd-"
}

test "a reply goes ahead of news, which then has the rest of its turn" {
  var board = Noticeboard()
  board.post("a", :news)
  expect on_a_phone(edit board, 2) == "aa"
  for words in ["x", "y", "z"] { board.post(words, :reply) }
  expect on_a_laptop(board) == "zya"
  expect on_a_phone(edit board, 14) == "zzzzzaaaaaaaa-"
}

test "a fourth reply replaces the first, and the newest is the last to be shown" {
  var board = Noticeboard()
  for words in ["w", "x", "y", "z"] { board.post(words, :reply) }
  expect board.notices.size == 3 and on_a_laptop(board) == "zyx"
  expect on_a_phone(edit board, 11) == "zzzzzzzzzz-"
}

type Step = post(Kind) | beat

test "whatever is posted and whenever, all news has its turn and the board empties" (
  steps: List<Step>,
) {
  var board = Noticeboard(), news = List<Text>(), shown = ""
  for i, step in steps {
    match step {
      :beat => shown.add(on_a_phone(edit board, 1))
      :post(kind) => {
        board.post("<{i}>", kind)
        if kind != :reply { news.push("<{i}>") }
      }
    }
  }

  shown.add(on_a_phone(edit board, 5 * news.size + 10))
  expect board.notices.is_empty()
  for words in news { expect (shown.split_text(words).list().size - 1) * beat > 2s }
}
