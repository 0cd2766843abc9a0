// Tells the host what has just happened, in words and in a few notes.
import ./rules/afternoon { Move }
import ./rules/neighbors { Neighbor }
import ./rules/news { News }
import ./rules/noticeboard { Noticeboard, beat }
import ./sound { Note }

pub var board = Noticeboard()
pub live foremost = @board.foremost()?.id

// This starts again whenever another notice comes to the front, so only whole beats count as shown.
task keep_time {
  run while @foremost is not none
  restart on @foremost

  loop {
    await sleep(beat)
    @board.pass_beat()
  }
}

// Answers the host's press, at once.
pub fn reply(words: Str) { @board.post(words, :reply) }

pub fn close(id: Int) { @board.close(id) }

pub fn clear() { @board = Noticeboard() }

pub fn announce(news: News) {
  sound.pluck(tune_for(news))
  match news {
    :gave_up(who, round) =>
      @board.post("{who.label} couldn't wait for a {round.name} round, and has left.", :news)
    :befriended(pair) =>
      @board.post("{pair.names()} have made friends over {pair.topic.label}.", :good_news)
    :went_cold => @board.post("Some tea has gone cold.", :news)
    :came_for_kept_seats(seated, at_gate) =>
      @board.post(words_for_kept_seats(seated, at_gate), :news)
    // These two are plain to see.
    :arrived(_) | :boiled => {}
  }
}

fn words_for_kept_seats(seated: [Neighbor], at_gate: [Neighbor]) -> Text {
  var sentences = List<Text>()
  match seated {
    [] => {}
    [who] => sentences.push("{who.label} is in the seat you kept.")
    else => sentences.push("{names_of(seated)} are in the seats you kept.")
  }

  match at_gate {
    [] => {}
    [who] => sentences.push("{who.label}'s seat was taken, so {who.label} is at the gate.")
    else => sentences.push("{names_of(at_gate)} are at the gate, as their seats were taken.")
  }

  sentences.join(" ")
}

fn names_of(several: [Neighbor]) -> Text { several.map(who => "{who.label}").join(" and ") }

fn tune_for(news: News) -> List<Note> {
  match news {
    :arrived(_) => [3, 5]
    :gave_up(_, _) => [4, 2, 1]
    :befriended(_) => [5, 7, 8, 9, 10]
    :boiled => [9, 9, 9]
    :went_cold => [1, 0]
    :came_for_kept_seats(_, _) => []  // Their coming has had its tune.
  }
}

pub fn acknowledge(move: Move) {
  match move {
    :serve(_, _) => sound.pluck([8, 10])
    :seat(_, _) => sound.pluck([5])
    :chore(_) | :plan(_) => sound.pluck([3])
  }
}
