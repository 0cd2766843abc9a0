// Dragging with a mouse is another way to pick something up. A drop is handled like a click.
import ./hosting { Hand }

pub action start(thing: Hand) {
  restart if running

  // Chromium gives up on a drag if the page changes under it as it begins.
  _ = await Window.next_frame()
  if hosting.hand != thing { hosting.pick_up(thing) }
}

pub fn end() {
  start.stop()
  hosting.put_down()
}
