// The pieces of news that are up. A phone shows only the foremost, so each gets a turn as that one.
// Time is counted in beats.

pub const beat = 500ms

// A turn is half a second longer than the two that are promised, to allow for slow drawing.
const beats_in_a_turn = 5
const beats_in_all = 10

// How many pieces a laptop shows at once.
const most_in_view = 3

// A refusal answers the host's own press, so it goes ahead of other news.
pub type PieceKind = ordinary | good | refusal

pub data Piece { key id: Int, words: Text, kind: PieceKind, beats: Int = 0 }

fn Piece.is_fresh(self) -> Bool { @beats < beats_in_a_turn }

// A refusal goes stale whether it's seen or not, but other news waits until it has had its turn.
fn Piece.is_waiting(self) -> Bool { @kind != :refusal and @is_fresh() }

// The oldest is first.
pub type NewsQueue { pub readonly pieces: List<Piece> = [], next_id: Int = 0 }
  // Unless the host closes it, news stays until it has been foremost for five beats, whatever a
  // method does, even one that's added later. The claims here have bare numbers, so that they
  // check the constants above.
  claim every pub method except [close] {
    every piece in old @pieces {
      if piece.kind != :refusal and piece.beats < 5 {
        @pieces.has(piece)
          or ((old self).foremost() == piece
            and @pieces.has(Piece { ..piece, beats: piece.beats + 1 }))
      }
    }
  }

pub fn NewsQueue.new() -> NewsQueue { NewsQueue {} }

// A fresh refusal, or else the piece that has waited longest, or else whichever had the last turn.
pub fn NewsQueue.foremost(self) -> Piece? {
  claim (result is none) == @pieces.is_empty()
  claim if result is some(piece) { @pieces.has(piece) }

  // No piece waits behind one that has had its turn.
  claim if any piece in @pieces { piece.beats < 5 } { result is some(first) and first.beats < 5 }

  @pieces.last_where(piece => piece.kind == :refusal and piece.is_fresh())
    else @pieces.first_where(piece => piece.is_waiting())
    else @pieces.min_by(piece => (piece.beats, -piece.id))
}

// What a laptop shows, newest first. After the foremost, it prefers those that are waiting.
pub fn NewsQueue.in_view(self) -> List<Piece> {
  claim result.size <= 3
  claim if @foremost() is some(first) { result.has(first) }

  first = @foremost() else return []
  var others = @pieces.filter(piece => piece != first)
  others.sort_by(piece => (not piece.is_waiting(), -piece.id))
  others.truncate(most_in_view - 1)
  others.push(first)
  others.sorted_by(piece => -piece.id)
}

// A piece that isn't waiting is dropped once there are enough newer ones to fill the view.
pub fn NewsQueue.post(edit self, words: Str, kind: PieceKind) {
  spec posted = Piece { id: old @next_id, words, kind }
  claim @pieces.last() == posted
  claim if kind == :refusal { @foremost() == posted }

  id = @next_id
  @next_id += 1
  @pieces.retain(piece => piece.is_waiting() or piece.id > id - most_in_view)
  @pieces.push(Piece { id, words, kind })
}

pub fn NewsQueue.pass_beat(edit self) {
  first = @foremost()
  @pieces = @pieces
    .map(piece => piece.a_beat_later(first == piece))
    .filter(piece => piece.beats < beats_in_all)
}

fn Piece.a_beat_later(self, is_foremost: Bool) -> Piece {
  if @is_waiting() and not is_foremost { self } else { Piece { ..self, beats: @beats + 1 } }
}

pub fn NewsQueue.close(edit self, id: Int) {
  claim every piece: Piece {
    @pieces.has(piece) == ((old @pieces).has(piece) and piece.id != id)
  }

  @pieces.retain(piece => piece.id != id)
}
