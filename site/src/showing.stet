// The ride that the seamstress makes by herself, stopping before each throw to show it.
import ./flight { Flight }
import ./parade { Parade, ticks_a_second }
import ./planner { Cue }
import ./routes { Route }

const ticks_stopped = ticks_a_second * 3 / 2

// `waited` is how many ticks she has been stopped for.
pub type Showing { pub readonly parade: Parade, cues: List<Cue>, waited: Int = 0 }

pub fn Showing.new(route: Route) -> Showing {
  // She has a player's street, crowd and basket.
  claim identical(result.parade, route.parade())

  Showing { parade: route.parade(), cues: planner.plan(route) }
}

// The throw that she has stopped to show, if she's stopped.
pub fn Showing.cue(self) -> Cue? {
  next = try @cues.get(@parade.basket.thrown)
  if next.tick == @parade.ticks { next } else { none }
}

pub fn Showing.last_thrown(self) -> Cue? { @cues.get(@parade.basket.thrown - 1) }

// A tick of the watcher's time, which isn't one of the parade's if she's stopped.
pub fn Showing.tick(edit self) {
  // She throws only what she has been showing, and only once she has shown it for 1.5 seconds.
  claim match old @cue() {
    none => @parade.ticks == old @parade.ticks + 1
      and identical(@parade.flights, old @parade.flights)
      and @waited == 0
    some(shown) => if old @waited + 1 < 180 {
      identical(@parade, old @parade) and @waited == old @waited + 1
    } else {
      @parade.flights.size == old @parade.flights.size + 1
        and identical(
          @parade.flights.last(),
          some(Flight(@parade.street, @parade.now(), shown.throw)),
        )
        and @parade.ticks == old @parade.ticks
        and @waited == 0
    }
  }

  cue = @cue() else {
    @waited = 0
    return @parade.tick()
  }

  @waited += 1
  if @waited < ticks_stopped { return }
  if not @parade.throw(cue.throw) { panic("a planned throw was refused") }
  @waited = 0
}
