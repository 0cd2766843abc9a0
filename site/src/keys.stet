// The keyboard's shortcuts. A pot's key is held and let go, just as its button is.
import widgets/shortcuts { Command }
import ./hand
import ./hosting
import ./pausing
import ./planning
import ./presses
import ./rules/tea_set { PotIndex }
import ./tending

pub type Shortcut = tend(PotIndex) | rinse | list | pause | put_down

pub live commands: List<Command<Shortcut>> = [
  Command { id: Shortcut.tend(0), label: "Blue pot's next step", keys: "1" },
  Command { id: Shortcut.tend(1), label: "Red pot's next step", keys: "2" },
  Command { id: Shortcut.tend(2), label: "Green pot's next step", keys: "3" },
  Command { id: Shortcut.rinse, label: "Rinse a used glass", keys: "r" },
  Command { id: Shortcut.list, label: "Who's still to come", keys: "g" },
  Command { id: Shortcut.pause, label: "Pause", keys: "p" },
  Command { id: Shortcut.put_down, label: "Cancel a choice", keys: "escape" },
]

var listener = shortcuts.Listener()

// A digit key of the top row counts as its digit, whatever it types on this keyboard.
fn by_position(event: KeyEvent) -> KeyEvent {
  digit = event.code.strip_prefix("Digit") else return event
  KeyEvent { ..event, key: digit, shift: false }
}

pub fn key_down(event: KeyEvent) {
  if event.repeat or not hosting.is_under_way or pausing.is_paused { return }
  shortcut = @listener.press(by_position(event), @commands) else return
  match shortcut {
    :tend(pot) => tending.press(pot, :key(event.code))
    :rinse => if hosting.tea_set.used_glass() is some(glass) { presses.press_glass(glass) }
    :list => planning.open_list()
    :pause => pausing.pause()
    :put_down => match planning.stage {
      :closed => hand.put_down()
      :reading => planning.close_list()
      :choosing_seat(_) => planning.open_list()
    }
  }
}

pub fn key_up(event: KeyEvent) { tending.release(:key(event.code)) }
