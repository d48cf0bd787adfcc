// Watching the seamstress's ride, which the player can only hold.
import ./clock { Span }
import ./routes { Route }
import ./showing { Showing }

pub var is_held = false

pub fn start(route: Route) -> Showing {
  @is_held = false
  Showing(route)
}

pub fn hold_or_go_on() { @is_held = not @is_held }

// Gives the stretch that the band plays along to, which leaves out her stops.
pub fn advance(edit showing: Showing, seconds: F64) -> Span {
  from = showing.parade.now()
  for _ in 0..clock.spend(seconds) { showing.tick() }
  Span { from, to: showing.parade.now() }
}
