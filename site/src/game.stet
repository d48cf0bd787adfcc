// What the page is doing, and every way that it goes from one phase to another.
import ./aiming
import ./clock { Span }
import ./demo
import ./leaving
import ./planner { Cue }
import ./records
import ./ride
import ./routes { Route }
import ./showing { Showing }
import ./sound
import ./watching

pub type Phase = menu | riding | aiming | picture | watching(Showing)

pub var phase = Phase.menu
pub var shows_help = false

pub live is_watching = @phase is :watching(_)
pub live is_on_board = @phase is :riding | :aiming | :watching(_)

// The parade that's on the street, and its route.
pub live seen = match @phase {
  :menu => demo.parade
  :watching(showing) => showing.parade
  :riding | :aiming | :picture => ride.parade
}

pub live seen_route = if @phase == :menu { demo.route } else { ride.route }

// The throw that the seamstress has stopped to show.
pub live cue: Cue? = if @phase is :watching(showing) { showing.cue() } else { none }

pub live now = @seen.now() + (if @cue is none { clock.spare_seconds } else { 0.0 })

pub fn show_help(is_shown: Bool) { @shows_help = is_shown }

pub fn show_menu() {
  demo.restart()
  @phase = :menu
}

pub fn start(route: Route) {
  ride.start(route)
  aiming.choose_arc(:toss)
  clock.reset()
  @phase = :riding
}

// Returns false unless the float was rolling, and there's still a throw to be made.
pub fn pause() -> Bool {
  if @phase != :riding or not ride.parade.can_throw() { return false }
  @phase = :aiming
  clock.reset()
  true
}

pub fn ride_on() {
  if @phase == :aiming { @phase = :riding }
}

pub fn start_watching() {
  claim never uses records.note

  if @phase != :picture { return }
  @phase = :watching(watching.start(ride.route))
  clock.reset()
}

pub fn stop_watching() {
  claim never uses records.note

  if @is_watching { @phase = :picture }
}

pub fn advance(seconds: F64) {
  match @phase {
    :menu => demo.advance(seconds)
    :riding => if not leaving.is_asking and not @shows_help { ride_along(seconds) }
    :watching(_) => if not watching.is_held and not @shows_help { watch(seconds) }
    :aiming | :picture => return
  }
}

fn ride_along(seconds: F64) {
  if not roll(seconds) { return }
  @phase = :picture
  sound.fanfare()
  records.note(ride.route, ride.parade.basket.score())
}

fn watch(seconds: F64) {
  // Her score is never taken for the player's.
  claim never uses records.note

  if roll(seconds) { stop_watching() }
}

// Moves on whichever ride is on the street, and plays its sounds. It returns true once that ride
// has ended.
fn roll(seconds: F64) -> Bool {
  (thrown, heard) = (@seen.basket.thrown, @seen.news.size)
  band: Span? = if edit @phase is :watching(showing) {
    watching.advance(edit showing, seconds)
  } else {
    ride.advance(seconds)
  }

  if band is some(span) { sound.march(span.from, span.to) }
  if @seen.basket.thrown > thrown { sound.throw() }
  for news in @seen.news[heard..] { sound.come_down(news.outcome) }
  @seen.is_over() and @seen.is_quiet()
}
