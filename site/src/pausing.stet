// The pause, which the host asks for or a hidden tab brings on.
import ./hosting

pub var is_paused = false

pub fn pause() { @is_paused = true }

pub fn resume() { @is_paused = false }

task pause_when_hidden {
  run while hosting.is_under_way

  loop {
    await Window.wait_for(["visibilitychange"])
    if not Window.is_visible() { pause() }
  }
}
