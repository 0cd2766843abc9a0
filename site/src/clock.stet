// The clock, which decides when each minute of the afternoon passes.
import ./hand
import ./hosting
import ./pausing
import ./planning
import ./saved

// How much of the current minute had gone by when the clock last stopped.
var part_minute = 0s

// Time stands still while something is picked up, so it can't leave or go cold in the host's hand.
pub live is_ticking =
  hosting.is_under_way and not pausing.is_paused and not planning.is_open and hand.held is :empty

pub fn reset() { @part_minute = 0s }

task keep_time {
  run while @is_ticking

  claim never uses hosting.attempt  // The clock makes no move for the host.

  loop {
    await wait_out_the_minute()
    @part_minute = 0s
    hosting.pass_minute()
  }
}

fn wait_out_the_minute() {
  // Once the last glass is served, the talk that remains is hurried along.
  length = if hosting.afternoon.needs_more_tea() { saved.pace.minute } else { 250ms }
  started = Clock.monotonic()
  _stopwatch = on_exit(() => @part_minute += Clock.monotonic() - started)
  await sleep(max(length - @part_minute, 0s))
}
