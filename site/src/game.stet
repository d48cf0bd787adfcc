// The state of the page, and everything that the player can do to it.
import ./parade { ticks_a_second }
import ./routes { Route }

pub var route = Route.thimble_lane
pub var parade = @route.parade()

// Time that has passed, but is too short to make a tick.
var spare_seconds = 0.0

pub live now = @parade.now() + @spare_seconds

pub fn advance(seconds: F64) {
  tick_seconds = 1.0 / F64(ticks_a_second)
  @spare_seconds += seconds
  while @spare_seconds >= tick_seconds {
    @spare_seconds -= tick_seconds
    @parade.tick()
  }
}
