// The state of the page, and everything that the player can do to it.
import router
import widgets/dialog
import ./autopilot
import ./flight { Arc, Throw, longest_throw }
import ./parade { Parade, ticks_a_second }
import ./planner { Cue }
import ./records
import ./routes { Route }
import ./showing { Showing }
import ./sound
import ./throws
import ./vector { Vector }

// Once the basket is empty, the rest of the street goes by this many times faster.
const hurry = 8.0

const demo_route = Route.named(:grand_parade)

// The parade behind the menu starts where the crowd does.
const demo_start_seconds = 2.5

pub type Phase = menu | riding | aiming | picture | watching(Showing)

pub var phase = Phase.menu
pub var route = demo_route

// The player's own ride, or the menu's. It's left as it ended while they watch the seamstress.
pub var parade = demo_parade()
pub var plan = Throw { aim: Vector {}, arc: :toss }
pub var shows_help = false
pub var is_held = false

// Time that has passed, but is too short to make a tick.
var spare_seconds = 0.0

pub live is_watching = @phase is :watching(_)
pub live is_on_board = @phase is :riding | :aiming | :watching(_)

// The parade that's on the street.
pub live seen = if @phase is :watching(showing) { showing.parade } else { @parade }

// The throw that the seamstress has stopped to show.
pub live cue: Cue? = if @phase is :watching(showing) { showing.cue() } else { none }

pub live now = @seen.now() + (if @cue is none { @spare_seconds } else { 0.0 })

fn demo_parade() -> Parade {
  var demo = demo_route.parade()
  while demo.now() < demo_start_seconds { demo.tick() }
  demo
}

pub fn show_help(is_shown: Bool) { @shows_help = is_shown }

pub fn show_menu() {
  @route = demo_route
  @parade = demo_parade()
  @phase = :menu
}

live has_throws_to_lose = @phase is :riding | :aiming and @parade.basket.thrown > 0

task guard_the_ride {
  run while @has_throws_to_lose

  await router.ask_before_leaving("Leave the parade? This ride's score won't be kept.")
}

// The float waits while the question is open.
pub action leave() {
  skip if running

  if not @has_throws_to_lose or await confirm_leaving() { show_menu() }
}

fn confirm_leaving() -> Bool {
  detail = "This ride's score won't be kept."
  await dialog.confirm("Leave the parade?", detail: detail, accept: "Leave", decline: "Stay")
}

pub fn start(chosen: Route) {
  @route = chosen
  @parade = chosen.parade()
  @plan.arc = :toss
  @spare_seconds = 0.0
  @phase = :riding
}

// The player has had a moment to see where the last favor went.
live is_quiet =
  not @seen.basket.fates.has(:in_air) and @seen.news.all(news => @seen.now() - news.at > 1.0)

pub fn advance(seconds: F64) {
  match @phase {
    :menu => run_demo(seconds)
    :riding => if not leave.running and not @shows_help { ride(seconds) }
    :watching(_) => if not @is_held and not @shows_help { watch(seconds) }
    :aiming | :picture => return
  }
}

fn run_demo(seconds: F64) {
  if Window.matches_media("(prefers-reduced-motion: reduce)") { return }
  run_parade(seconds)
  if @parade.is_over() { show_menu() }
}

fn ride(seconds: F64) {
  heard = @parade.news.size
  if @parade.basket.is_empty() and @is_quiet {
    run_parade(seconds * hurry)
  } else {
    sound.march(@now, @now + seconds)
    run_parade(seconds)
  }

  for news in @parade.news[heard..] { sound.come_down(news.outcome) }
  if @parade.is_over() and @is_quiet {
    @phase = :picture
    sound.fanfare()
    records.note(@route, @parade.basket.score())
  }
}

fn run_parade(seconds: F64) {
  for _ in 0..spend(seconds) {
    @parade.tick()
    if @phase == :menu { autopilot.steer(edit @parade) }
  }
}

// Turns this time into whole ticks, and keeps what's left over.
fn spend(seconds: F64) -> Int {
  tick_seconds = 1.0 / F64(ticks_a_second)
  var ticks = 0
  @spare_seconds += seconds
  while @spare_seconds >= tick_seconds {
    @spare_seconds -= tick_seconds
    ticks += 1
  }

  ticks
}

pub fn start_watching() {
  claim never uses records.note

  if @phase != :picture { return }
  @phase = :watching(Showing(@route))
  @is_held = false
  @spare_seconds = 0.0
}

pub fn hold_or_go_on() { @is_held = not @is_held }

pub fn stop_watching() {
  claim never uses records.note

  if @is_watching { @phase = :picture }
}

fn watch(seconds: F64) {
  // Her score is never taken for the player's.
  claim never uses records.note

  (from, thrown, heard) = (@seen.now(), @seen.basket.thrown, @seen.news.size)
  ticks = spend(seconds)
  if edit @phase is :watching(showing) {
    for _ in 0..ticks { showing.tick() }
  }

  sound.march(from, @seen.now())
  if @seen.basket.thrown > thrown { sound.throw() }
  for news in @seen.news[heard..] { sound.come_down(news.outcome) }
  if @seen.is_over() and @is_quiet { stop_watching() }
}

// The pin starts at the nearest person who is still hoping, with no allowance for drift.
pub fn start_aiming() {
  if @phase != :riding or not @parade.can_throw() { return }
  @phase = :aiming
  @spare_seconds = 0.0
  if @parade.nearest_hopeful() is some(person) { aim_at(@parade.crowd[person].position) }
}

pub fn aim_at(point: Vector) { set_aim(throws.aim_for(@parade, point)) }

pub fn nudge_aim(step: Vector) { set_aim(@plan.aim + step) }

fn set_aim(aim: Vector) {
  if @phase == :aiming { @plan.aim = aim.on_ground().limited_to(longest_throw) }
}

pub fn choose_arc(arc: Arc) { @plan.arc = arc }

pub fn throw() {
  if @phase != :aiming or not @parade.throw(@plan) { return }
  @phase = :riding
  sound.throw()
}

pub fn ride_on() {
  if @phase == :aiming { @phase = :riding }
}
