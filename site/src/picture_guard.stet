// For a second after the end, a press may be meant for the game, so it mustn't lose the picture.

pub var is_on = false

pub fn start() { @is_on = true }

task wear_off {
  run while @is_on

  await sleep(1s)
  @is_on = false
}
