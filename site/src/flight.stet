// How a throw is set, and the path that the favor then takes.
import ./street { Street, hand_height }
import ./vector { Vector, up }

// This is gentler than the real thing, which gives the player time to watch the crowd react.
const gravity = 7.0

pub const longest_throw = 10.0

// `seconds` is how long the favor stays up if it's thrown from a level street.
pub table Arc | label: Str | seconds: F64 | hint: Str {
  dart        | "Dart"     | 0.6          | "Quick and low. People have little time to move."
  toss        | "Toss"     | 1.15         | "An easy curve. People nearby will step in."
  lob         | "Lob"      | 1.9          | "High and slow. It draws a crowd, so it makes a good decoy."
}

// `aim` goes along the ground, from the seamstress to where the favor would land if the float were
// standing still. A favor whose aim wasn't a number would never come down.
pub data Throw { aim: Vector, arc: Arc } where aim.x.is_finite() and aim.y.is_finite()

// The velocity that her arm gives the favor, before the float adds its own.
pub fn Throw.velocity(self) -> Vector {
  seconds = @arc.seconds
  across = @aim.on_ground().limited_to(longest_throw) / seconds
  across + up(gravity * seconds / 2.0 - hand_height / seconds)
}

// Every time here is in seconds since the parade set off.
pub data Flight { thrown_at: F64, start: Vector, velocity: Vector }

pub fn Flight.new(street: Street, now: F64, throw: Throw) -> Flight {
  velocity = throw.velocity() + street.hand_velocity_at(now)
  Flight { thrown_at: now, start: street.hand_at(now), velocity }
}

pub fn Flight.position_at(self, now: F64) -> Vector {
  seconds = now - @thrown_at
  @start + @velocity * seconds - up(gravity * seconds * seconds / 2.0)
}

pub fn Flight.lands_at(self) -> F64 {
  rise = @velocity.z
  @thrown_at + (rise + (rise * rise + 2.0 * gravity * @start.z).sqrt()) / gravity
}

pub fn Flight.has_landed(self, now: F64) -> Bool { @position_at(now).z <= 0.0 }

pub fn Flight.landing(self) -> Vector { @position_at(@lands_at()).on_ground() }

// How near a point on the ground is to the line that the favor's shadow follows.
pub fn Flight.distance_from_track(self, point: Vector) -> F64 {
  seconds = @lands_at() - @thrown_at
  (x, y) = (point.x - @start.x, point.y - @start.y)
  speed_squared = @velocity.x * @velocity.x + @velocity.y * @velocity.y
  ahead = x * @velocity.x + y * @velocity.y
  nearest = if ahead > 0.0 { min(ahead / speed_squared, seconds) } else { 0.0 }
  Vector { x: x - @velocity.x * nearest, y: y - @velocity.y * nearest }.length()
}

// A throw that allows for the float's motion, so that it comes down on `target` if that's in range.
pub fn Throw.landing_on(target: Vector, street: Street, now: F64, arc: Arc) -> Throw {
  unaimed = Flight(street, now, Throw { aim: Vector {}, arc })
  Throw { aim: (target - unaimed.landing()) * (arc.seconds / (unaimed.lands_at() - now)), arc }
}
