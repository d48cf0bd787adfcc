// Turns the time between frames into a parade's ticks.
import ./parade { ticks_a_second }

// A stretch of a parade, in seconds since it set off.
pub data Span { from: F64, to: F64 }

// Time that has passed, but is too short to make a tick.
pub var spare_seconds = 0.0

pub fn reset() { @spare_seconds = 0.0 }

// Gives the whole ticks that are due after this much more time, and keeps what's left over.
pub fn spend(seconds: F64) -> Int {
  tick_seconds = 1.0 / F64(ticks_a_second)
  var ticks = 0
  @spare_seconds += seconds
  while @spare_seconds >= tick_seconds {
    @spare_seconds -= tick_seconds
    ticks += 1
  }

  ticks
}
