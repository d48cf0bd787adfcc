// The state of the page, and everything that the player can do to it.
import router
import widgets/dialog
import ./clock
import ./demo
import ./flight { Arc, Throw, longest_throw }
import ./planner { Cue }
import ./records
import ./routes { Route }
import ./showing { Showing }
import ./sound
import ./throws
import ./vector { Vector }

// Once the basket is empty, the rest of the street goes by this many times faster.
const hurry = 8.0

pub type Phase = menu | riding | aiming | picture | watching(Showing)

pub var phase = Phase.menu

// The player's own ride. It's left as it ended while they watch the seamstress.
pub var route = Route.named(:thimble_lane)
pub var parade = Route.named(:thimble_lane).parade()
pub var plan = Throw { aim: Vector {}, arc: :toss }
pub var shows_help = false
pub var is_held = false

pub live is_watching = @phase is :watching(_)
pub live is_on_board = @phase is :riding | :aiming | :watching(_)

// The parade that's on the street, and its route.
pub live seen = match @phase {
  :menu => demo.parade
  :watching(showing) => showing.parade
  :riding | :aiming | :picture => @parade
}

pub live seen_route = if @phase == :menu { demo.route } else { @route }

// The throw that the seamstress has stopped to show.
pub live cue: Cue? = if @phase is :watching(showing) { showing.cue() } else { none }

pub live now = @seen.now() + (if @cue is none { clock.spare_seconds } else { 0.0 })

pub fn show_help(is_shown: Bool) { @shows_help = is_shown }

pub fn show_menu() {
  demo.restart()
  @phase = :menu
}

live has_throws_to_lose = @phase is :riding | :aiming and @parade.basket.thrown > 0

task guard_the_ride {
  run while @has_throws_to_lose

  await router.ask_before_leaving("Leave the parade? This ride's score won't be kept.")
}

// The float waits while the question is open.
pub action leave() {
  skip if running

  if not @has_throws_to_lose or await confirm_leaving() { show_menu() }
}

fn confirm_leaving() -> Bool {
  detail = "This ride's score won't be kept."
  await dialog.confirm("Leave the parade?", detail: detail, accept: "Leave", decline: "Stay")
}

pub fn start(chosen: Route) {
  @route = chosen
  @parade = chosen.parade()
  @plan.arc = :toss
  clock.reset()
  @phase = :riding
}

// The player has had a moment to see where the last favor went.
live is_quiet =
  not @seen.basket.fates.has(:in_air) and @seen.news.all(news => @seen.now() - news.at > 1.0)

pub fn advance(seconds: F64) {
  match @phase {
    :menu => demo.advance(seconds)
    :riding => if not leave.running and not @shows_help { ride(seconds) }
    :watching(_) => if not @is_held and not @shows_help { watch(seconds) }
    :aiming | :picture => return
  }
}

fn ride(seconds: F64) {
  heard = @parade.news.size
  if @parade.basket.is_empty() and @is_quiet {
    run_parade(seconds * hurry)
  } else {
    sound.march(@now, @now + seconds)
    run_parade(seconds)
  }

  for news in @parade.news[heard..] { sound.come_down(news.outcome) }
  if @parade.is_over() and @is_quiet {
    @phase = :picture
    sound.fanfare()
    records.note(@route, @parade.basket.score())
  }
}

fn run_parade(seconds: F64) {
  for _ in 0..clock.spend(seconds) { @parade.tick() }
}

pub fn start_watching() {
  claim never uses records.note

  if @phase != :picture { return }
  @phase = :watching(Showing(@route))
  @is_held = false
  clock.reset()
}

pub fn hold_or_go_on() { @is_held = not @is_held }

pub fn stop_watching() {
  claim never uses records.note

  if @is_watching { @phase = :picture }
}

fn watch(seconds: F64) {
  // Her score is never taken for the player's.
  claim never uses records.note

  (from, thrown, heard) = (@seen.now(), @seen.basket.thrown, @seen.news.size)
  ticks = clock.spend(seconds)
  if edit @phase is :watching(showing) {
    for _ in 0..ticks { showing.tick() }
  }

  sound.march(from, @seen.now())
  if @seen.basket.thrown > thrown { sound.throw() }
  for news in @seen.news[heard..] { sound.come_down(news.outcome) }
  if @seen.is_over() and @is_quiet { stop_watching() }
}

// The pin starts at the nearest person who is still hoping, with no allowance for drift.
pub fn start_aiming() {
  if @phase != :riding or not @parade.can_throw() { return }
  @phase = :aiming
  clock.reset()
  if @parade.nearest_hopeful() is some(person) { aim_at(@parade.crowd[person].position) }
}

pub fn aim_at(point: Vector) { set_aim(throws.aim_for(@parade, point)) }

pub fn nudge_aim(step: Vector) { set_aim(@plan.aim + step) }

fn set_aim(aim: Vector) {
  if @phase == :aiming { @plan.aim = aim.on_ground().limited_to(longest_throw) }
}

pub fn choose_arc(arc: Arc) { @plan.arc = arc }

pub fn throw() {
  if @phase != :aiming or not @parade.throw(@plan) { return }
  @phase = :riding
  sound.throw()
}

pub fn ride_on() {
  if @phase == :aiming { @phase = :riding }
}
