// The parade that plays itself behind the menu.
import ./autopilot
import ./clock
import ./parade { Parade }
import ./routes { Route }

pub const route = Route.named(:grand_parade)

// It starts where the crowd does.
const start_seconds = 2.5

pub var parade = at_start()

fn at_start() -> Parade {
  var fresh = route.parade()
  while fresh.now() < start_seconds { fresh.tick() }
  fresh
}

pub fn restart() { @parade = at_start() }

pub fn advance(seconds: F64) {
  if Window.matches_media("(prefers-reduced-motion: reduce)") { return }
  for _ in 0..clock.spend(seconds) {
    @parade.tick()
    autopilot.steer(edit @parade)
  }

  if @parade.is_over() { restart() }
}
