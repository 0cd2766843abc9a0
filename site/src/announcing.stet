// Tells the host what has just happened, in words and in a few notes.
import ./rules/afternoon { Move }
import ./rules/neighbors { Neighbor }
import ./rules/news { News }
import ./rules/news_queue { NewsQueue, beat }
import ./sound { Note }

pub var queue = NewsQueue()
pub live foremost = @queue.foremost()?.id

// This starts again whenever another piece comes to the front, so only whole beats count as shown.
task keep_time {
  run while @foremost is not none
  restart on @foremost

  loop {
    await sleep(beat)
    @queue.pass_beat()
  }
}

// Says at once why the host's press did nothing.
pub fn refuse(words: Str) { @queue.post(words, :refusal) }

// The glass is filled, but the host has to hear of this as promptly as of a refusal.
pub fn warn_of_splash() {
  @queue.post("Too high! It splashed, and the foam was lost.", :refusal)
}

pub fn close(id: Int) { @queue.close(id) }

pub fn clear() { @queue = NewsQueue() }

pub fn announce(news: News) {
  sound.pluck(tune_for(news))
  match news {
    :gave_up(who, round) =>
      @queue.post("{who.label} couldn't wait for a {round.name} round, and has left.", :ordinary)
    :befriended(pair) =>
      @queue.post("{pair.names()} have made friends over {pair.topic.label}.", :good)
    :went_cold => @queue.post("Some tea has gone cold.", :ordinary)
    :came_for_kept_seats(seated, at_gate) =>
      @queue.post(words_for_kept_seats(seated, at_gate), :ordinary)
    // These two are plain to see.
    :arrived(_) | :boiled => {}
  }
}

fn words_for_kept_seats(seated: [Neighbor], at_gate: [Neighbor]) -> Text {
  var sentences = List<Text>()
  match seated {
    [] => {}
    [who] => sentences.push("{who.label} is in the seat you kept.")
    else => sentences.push("{names_of(seated)} are in the seats you kept.")
  }

  match at_gate {
    [] => {}
    [who] => sentences.push("{who.label}'s seat was taken, so {who.label} is at the gate.")
    else => sentences.push("{names_of(at_gate)} are at the gate, as their seats were taken.")
  }

  sentences.join(" ")
}

fn names_of(several: [Neighbor]) -> Text { several.map(who => "{who.label}").join(" and ") }

fn tune_for(news: News) -> List<Note> {
  match news {
    :arrived(_) => [3, 5]
    :gave_up(_, _) => [4, 2, 1]
    :befriended(_) => [5, 7, 8, 9, 10]
    :boiled => [9, 9, 9]
    :went_cold => [1, 0]
    :came_for_kept_seats(_, _) => []  // Their coming has had its tune.
  }
}

pub fn acknowledge(move: Move) {
  match move {
    :serve(_, _) => sound.pluck([8, 10])
    :seat(_, _) => sound.pluck([5])
    :chore(_) | :plan(_) => sound.pluck([3])
  }
}
