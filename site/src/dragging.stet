// Dragging with a mouse is another way to pick something up. A drop is handled like a click.
import ./hand { Held }

pub action start(thing: Held) {
  restart if running

  // Chromium gives up on a drag if the page changes under it as it begins.
  _ = await Window.next_frame()
  if hand.held != thing { hand.pick_up(thing) }
}

pub fn end() {
  start.stop()
  hand.put_down()
}
