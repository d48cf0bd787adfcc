// The shape of a street, and how the float moves along it.
import math { pi }
import ./vector { Vector, up }

pub const half_width = 3.1
pub const bump_length = 2.6
const bump_height = 0.32

// The seamstress rides behind the middle of the float, so a bend swings her outward.
pub const perch_behind = 0.9
pub const hand_height = 2.3

// A piece of street that turns evenly through `degrees`, which are positive to the right.
pub data Stretch { length: F64, degrees: F64 = 0.0 }

// `bumps` has the distance along the street to the top of each bump.
pub data Street { stretches: List<Stretch>, bumps: List<F64> = [], speed: F64 }

// A place and the way that it faces, in radians.
pub data Pose { position: Vector = Vector {}, heading: F64 = 0.0 }

pub fn Pose.offset(self, ahead: F64 = 0.0, right: F64 = 0.0) -> Vector {
  (sin, cos) = (@heading.sin(), @heading.cos())
  @position + Vector { x: ahead * cos - right * sin, y: ahead * sin + right * cos }
}

// Where this pose ends up after `distance` on a curve that turns by `curvature` radians a meter.
fn Pose.traveled(self, distance: F64, curvature: F64) -> Pose {
  if curvature == 0.0 { return Pose { ..self, position: @offset(ahead: distance) } }
  turn = distance * curvature
  position = @offset(ahead: turn.sin() / curvature, right: (1.0 - turn.cos()) / curvature)
  Pose { position, heading: @heading + turn }
}

pub fn Street.length(self) -> F64 { math.sum_of(@stretches, stretch => stretch.length) }

// The middle of the street at this distance from its start. It runs on straight past both ends.
pub fn Street.pose_at(self, distance: F64) -> Pose {
  var pose = Pose {}, remaining = distance
  for stretch in @stretches {
    if remaining <= 0.0 { break }
    part = min(remaining, stretch.length)
    pose = pose.traveled(part, stretch.degrees.to_radians() / stretch.length)
    remaining -= part
  }

  pose.traveled(remaining, 0.0)
}

pub fn Street.height_at(self, distance: F64) -> F64 {
  bump = @bumps.first_where(top => (distance - top).abs() < bump_length / 2.0) else return 0.0
  bump_height * (pi * (distance - bump) / bump_length).cos().powi(2)
}

// The middle of the float, this long after it set off.
pub fn Street.float_at(self, seconds: F64) -> Pose {
  distance = @speed * seconds
  pose = @pose_at(distance)
  Pose { ..pose, position: pose.position + up(@height_at(distance)) }
}

pub fn Street.hand_at(self, seconds: F64) -> Vector {
  @float_at(seconds).offset(ahead: -perch_behind) + up(hand_height)
}

// The motion that a throw inherits. It's measured from the hand's own path, so it can't disagree
// with what the player sees the float do.
pub fn Street.hand_velocity_at(self, seconds: F64) -> Vector {
  instant = 0.001
  (@hand_at(seconds + instant) - @hand_at(seconds - instant)) / (2.0 * instant)
}
