// The state of the page, and everything that the player can do to it.
import router
import widgets/dialog
import ./clock { Span }
import ./demo
import ./flight { Arc, Throw, longest_throw }
import ./planner { Cue }
import ./records
import ./ride
import ./routes { Route }
import ./showing { Showing }
import ./sound
import ./throws
import ./vector { Vector }
import ./watching

pub type Phase = menu | riding | aiming | picture | watching(Showing)

pub var phase = Phase.menu
pub var plan = Throw { aim: Vector {}, arc: :toss }
pub var shows_help = false

pub live is_watching = @phase is :watching(_)
pub live is_on_board = @phase is :riding | :aiming | :watching(_)

// The parade that's on the street, and its route.
pub live seen = match @phase {
  :menu => demo.parade
  :watching(showing) => showing.parade
  :riding | :aiming | :picture => ride.parade
}

pub live seen_route = if @phase == :menu { demo.route } else { ride.route }

// The throw that the seamstress has stopped to show.
pub live cue: Cue? = if @phase is :watching(showing) { showing.cue() } else { none }

pub live now = @seen.now() + (if @cue is none { clock.spare_seconds } else { 0.0 })

pub fn show_help(is_shown: Bool) { @shows_help = is_shown }

pub fn show_menu() {
  demo.restart()
  @phase = :menu
}

live has_throws_to_lose = @phase is :riding | :aiming and ride.parade.basket.thrown > 0

task guard_the_ride {
  run while @has_throws_to_lose

  await router.ask_before_leaving("Leave the parade? This ride's score won't be kept.")
}

// The float waits while the question is open.
pub action leave() {
  skip if running

  if not @has_throws_to_lose or await confirm_leaving() { show_menu() }
}

fn confirm_leaving() -> Bool {
  detail = "This ride's score won't be kept."
  await dialog.confirm("Leave the parade?", detail: detail, accept: "Leave", decline: "Stay")
}

pub fn start(route: Route) {
  ride.start(route)
  @plan.arc = :toss
  clock.reset()
  @phase = :riding
}

fn finish() {
  @phase = :picture
  sound.fanfare()
  records.note(ride.route, ride.parade.basket.score())
}

pub fn start_watching() {
  claim never uses records.note

  if @phase != :picture { return }
  @phase = :watching(watching.start(ride.route))
  clock.reset()
}

pub fn stop_watching() {
  claim never uses records.note

  if @is_watching { @phase = :picture }
}

pub fn advance(seconds: F64) {
  match @phase {
    :menu => demo.advance(seconds)
    :riding => if not leave.running and not @shows_help and roll(seconds) { finish() }
    :watching(_) => if not watching.is_held and not @shows_help { watch(seconds) }
    :aiming | :picture => return
  }
}

fn watch(seconds: F64) {
  // Her score is never taken for the player's.
  claim never uses records.note

  if roll(seconds) { stop_watching() }
}

// Moves on whichever ride is on the street, and plays its sounds. It returns true once that ride
// has ended.
fn roll(seconds: F64) -> Bool {
  (thrown, heard) = (@seen.basket.thrown, @seen.news.size)
  band: Span? = if edit @phase is :watching(showing) {
    watching.advance(edit showing, seconds)
  } else {
    ride.advance(seconds)
  }

  if band is some(span) { sound.march(span.from, span.to) }
  if @seen.basket.thrown > thrown { sound.throw() }
  for news in @seen.news[heard..] { sound.come_down(news.outcome) }
  @seen.is_over() and @seen.is_quiet()
}

// The pin starts at the nearest person who is still hoping, with no allowance for drift.
pub fn start_aiming() {
  if @phase != :riding or not ride.parade.can_throw() { return }
  @phase = :aiming
  clock.reset()
  if ride.parade.nearest_hopeful() is some(person) { aim_at(ride.parade.crowd[person].position) }
}

pub fn aim_at(point: Vector) { set_aim(throws.aim_for(ride.parade, point)) }

pub fn nudge_aim(step: Vector) { set_aim(@plan.aim + step) }

fn set_aim(aim: Vector) {
  if @phase == :aiming { @plan.aim = aim.on_ground().limited_to(longest_throw) }
}

pub fn choose_arc(arc: Arc) { @plan.arc = arc }

pub fn throw() {
  if @phase != :aiming or not ride.throw(@plan) { return }
  @phase = :riding
  sound.throw()
}

pub fn ride_on() {
  if @phase == :aiming { @phase = :riding }
}
