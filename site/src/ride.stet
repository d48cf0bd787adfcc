// The player's own ride. It's left as it ended while they watch the seamstress.
import ./clock { Span }
import ./flight { Throw }
import ./routes { Route }

// Once the basket is empty, the rest of the street goes by this many times faster.
const hurry = 8.0

// Nothing shows these until a ride has started.
pub var route = Route.named(:thimble_lane)
pub var parade = Route.named(:thimble_lane).parade()

pub fn start(chosen: Route) {
  @route = chosen
  @parade = chosen.parade()
}

pub fn throw(plan: Throw) -> Bool { @parade.throw(plan) }

// Gives the stretch that the band plays along to. There's none while the float hurries.
pub fn advance(seconds: F64) -> Span? {
  from = @parade.now() + clock.spare_seconds
  is_hurrying = @parade.basket.is_empty() and @parade.is_quiet()
  for _ in 0..clock.spend(if is_hurrying { seconds * hurry } else { seconds }) { @parade.tick() }
  if is_hurrying { none } else { Span { from, to: from + seconds } }
}
