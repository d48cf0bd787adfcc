// How the people on the street judge a flight, step in for it and reach.
import ./flight { Flight }
import ./vector { Vector, up }

// A person can reach anything within `arm` of the point between their shoulders. They take
// `reaction` seconds to notice a favor, go for a spot up to `range` from their place, and stop
// chasing once they hold as many as they want.
pub table Build | shoulder: F64 | arm: F64 | pace: F64 | range: F64 | reaction: F64 | wants: Int {
  child         | 0.70          | 0.55     | 1.6       | 0.9        | 0.35          | 1
  seated        | 0.85          | 0.65     | 0.0       | 0.0        | 0.30          | 1
  grown         | 1.25          | 0.72     | 2.0       | 1.3        | 0.30          | 1
  tall          | 1.70          | 0.95     | 2.8       | 2.2        | 0.20          | 2
  stilts        | 2.55          | 0.95     | 1.9       | 1.9        | 0.25          | 2
}

pub fn Build.is_greedy(self) -> Bool { @wants > 1 }

// To the top of the head, or of the top hat that greedy people wear.
pub fn Build.height(self) -> F64 {
  @shoulder + (if @is_greedy() { 0.82 } else { 0.57 })
}

const personal_space = 0.5

// People walk back to their places more slowly than they ran.
const stroll = 0.4

// How finely, in seconds, a person looks ahead along a flight.
const foresight_step = 0.04

// The favor that someone has set their heart on, and where they mean to stand for it.
pub data Chase { favor: Int, spot: Vector }

pub data Spectator {
  name: Text,
  build: Build,
  home: Vector,
  position: Vector,
  chase: Chase? = none,
}

pub fn Spectator.new(name: Str, build: Build, home: Vector) -> Spectator {
  Spectator { name, build, home, position: home }
}

pub fn Spectator.shoulders(self) -> Vector { @position + up(@build.shoulder) }

// How much arm they'd have to spare in touching this point. It's negative if they can't.
pub fn Spectator.slack(self, point: Vector) -> F64 { @build.arm - @shoulders().distance_to(point) }

pub fn Spectator.can_reach(self, point: Vector) -> Bool {
  // No arm reaches the ground, so a favor that has landed can only be scooped up.
  claim if @position.z == 0.0 and point.z <= 0.0 { not result }

  @slack(point) >= 0.0
}

// Where to stand for a flight: at the earliest point of it that they can get to in time. If there's
// none, they still try for the last point that's near enough, and arrive too late.
pub fn Spectator.judge(self, flight: Flight, now: F64) -> Vector? {
  if now - flight.thrown_at < @build.reaction { return none }

  // Most of the street is too far off to need a closer look.
  if flight.distance_from_track(@home) > @build.range + @build.arm { return none }

  steps = ((flight.lands_at() - now) / foresight_step).ceil().to_int_clamped()
  var hope: Vector? = none
  for step in 0..steps {
    time = now + F64(step) * foresight_step
    point = flight.position_at(time)
    spot = @home + (point.on_ground() - @home).limited_to(@build.range)
    if @would_reach(point, spot) {
      furthest = @position + (spot - @position).limited_to(@build.pace * (time - now))
      if @would_reach(point, furthest) { return spot }
      hope = spot
    }
  }

  hope
}

// People plan on a comfortable catch, and not on one at their fingertips.
fn Spectator.would_reach(self, point: Vector, spot: Vector) -> Bool {
  (spot + up(@build.shoulder)).distance_to(point) <= 0.9 * @build.arm
}

// The place that they're making for, or are already at.
fn Spectator.goal(self) -> Vector { @chase?.spot else @home }

pub fn Spectator.is_walking(self) -> Bool { @position.distance_to(@goal()) > 0.05 }

// Where they'll be in `seconds`, going round anyone who is in the way.
pub fn Spectator.next_position(self, seconds: F64, crowd: [Spectator]) -> Vector {
  claim if @build == :seated { identical(result, @position) }
  claim if seconds == 1.0 / 120.0 {
    identical(result, @position) or @position.distance_to(result) <= @build.pace / 120.0 + 2e-5
  }

  goal = @goal()
  pace = if @chase is none { @build.pace * stroll } else { @build.pace }
  if pace == 0.0 or goal == @position { return @position }

  var next = @position.toward(goal, pace * seconds)
  for other in crowd {
    if other.home != @home and other.position.distance_to(next) < personal_space {
      next = other.position + (next - other.position).with_length(personal_space)
    }
  }

  // Being pushed aside takes nobody further than their own legs would.
  next = @position.toward(next, pace * seconds)
  if crowd.any(other => @would_bump(other, next)) { @position } else { next }
}

// The way round one neighbor can lead into another, and then a person has to wait for room. A
// centimeter's brush is let off, so that they can slide past.
fn Spectator.would_bump(self, other: Spectator, next: Vector) -> Bool {
  room = min(personal_space - 0.01, other.position.distance_to(@position))
  other.home != @home and other.position.distance_to(next) < room
}
