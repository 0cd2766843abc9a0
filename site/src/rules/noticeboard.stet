// The news that's up. A phone shows only the foremost notice, so each gets a turn as that one. Time
// is counted in beats.

pub const beat = 500ms

// A turn is half a second longer than the two that are promised, to allow for slow drawing.
const beats_in_a_turn = 5
const beats_in_all = 10

// A reply answers the host's own press, as a refusal does.
pub type Kind = news | good_news | reply

pub data Notice { key id: Int, words: Text, kind: Kind, beats: Int = 0 }

fn Notice.is_fresh(self) -> Bool { @beats < beats_in_a_turn }

// A reply goes stale whether it's seen or not, but news waits until it has had its turn.
fn Notice.is_waiting(self) -> Bool { @kind != :reply and @is_fresh() }

// The oldest is first.
pub type Noticeboard { pub readonly notices: List<Notice> = [], next_id: Int = 0 }
  // Unless the host closes it, news stays until it has been foremost for five beats, whatever a
  // method does, even one that's added later.
  claim every pub method except [close] {
    every notice in old @notices {
      if notice.kind != :reply and notice.beats < 5 {
        @notices.has(notice)
          or ((old self).foremost() == notice
            and @notices.has(Notice { ..notice, beats: notice.beats + 1 }))
      }
    }
  }

pub fn Noticeboard.new() -> Noticeboard { Noticeboard {} }

// A fresh reply, or else the news that has waited longest, or else whichever had the last turn.
pub fn Noticeboard.foremost(self) -> Notice? {
  claim (result is none) == @notices.is_empty()
  claim if result is some(notice) { @notices.has(notice) }

  // No news waits behind a notice that has had its turn.
  claim if any notice in @notices { notice.beats < 5 } { result is some(first) and first.beats < 5 }

  @notices.last_where(notice => notice.kind == :reply and notice.is_fresh())
    else @notices.first_where(notice => notice.is_waiting())
    else @notices.min_by(notice => (notice.beats, -notice.id))
}

// What a laptop shows, newest first. That's the foremost and two more, with waiting news preferred.
pub fn Noticeboard.in_view(self) -> List<Notice> {
  claim result.size <= 3
  claim if @foremost() is some(first) { result.has(first) }

  first = @foremost() else return []
  var others = @notices.filter(notice => notice != first)
  others.sort_by(notice => (not notice.is_waiting(), -notice.id))
  others.truncate(2)
  others.push(first)
  others.sorted_by(notice => -notice.id)
}

// Of those that aren't waiting, only the newest three are kept.
pub fn Noticeboard.post(edit self, words: Str, kind: Kind) {
  spec posted = Notice { id: old @next_id, words, kind }
  claim @notices.last() == posted
  claim if kind == :reply { @foremost() == posted }

  id = @next_id
  @next_id += 1
  @notices.retain(notice => notice.is_waiting() or notice.id >= id - 2)
  @notices.push(Notice { id, words, kind })
}

pub fn Noticeboard.pass_beat(edit self) {
  first = @foremost()
  @notices = @notices
    .map(notice => notice.a_beat_later(first == notice))
    .filter(notice => notice.beats < beats_in_all)
}

fn Notice.a_beat_later(self, is_foremost: Bool) -> Notice {
  if @is_waiting() and not is_foremost { self } else { Notice { ..self, beats: @beats + 1 } }
}

pub fn Noticeboard.close(edit self, id: Int) {
  claim every notice: Notice {
    @notices.has(notice) == ((old @notices).has(notice) and notice.id != id)
  }

  @notices.retain(notice => notice.id != id)
}
