// A position in meters, or a velocity in meters a second. On the screen x runs to the right, y
// comes toward the viewer, and z is the height above the street.
pub data Vector { x: F64 = 0.0, y: F64 = 0.0, z: F64 = 0.0 }
pub Vector is vector

pub fn up(height: F64) -> Vector { Vector { z: height } }

pub fn Vector.length(self) -> F64 { (@x * @x + @y * @y + @z * @z).sqrt() }
pub fn Vector.distance_to(self, other: Vector) -> F64 { (other - self).length() }
pub fn Vector.on_ground(self) -> Vector { Vector { x: @x, y: @y } }

// The same direction at another length. A vector of zero has no direction, and stays zero.
pub fn Vector.with_length(self, length: F64) -> Vector {
  if @length() == 0.0 { self } else { self * (length / @length()) }
}

pub fn Vector.limited_to(self, length: F64) -> Vector {
  if @length() <= length { self } else { @with_length(length) }
}

// Within ten kilometers of the start, which keeps rounding small.
fn Vector.is_on_map(self) -> Bool { @x.abs() <= 1e4 and @y.abs() <= 1e4 and @z.abs() <= 1e4 }

// Where a step toward `goal` ends. It stops at the goal, if that's nearer than `stride`.
pub fn Vector.toward(self, goal: Vector, stride: F64) -> Vector {
  require @is_on_map() and goal.is_on_map() and 0.001 <= stride <= 100.0
  claim @distance_to(result) <= stride + 1e-5

  gap = @distance_to(goal)
  if gap <= stride { return goal }
  step = (goal - self) * (stride / gap)
  prove step.length() <= stride + 1e-9
  proof moves_by(self, step, stride)
  self + step
}

// Adding a step and taking the start away again rounds each part only a little.
proof fn moves_by(from: Vector, step: Vector, stride: F64) {
  require from.is_on_map() and 0.001 <= stride <= 100.0 and step.length() <= stride + 1e-9
  require step.x.abs() <= 101.0 and step.y.abs() <= 101.0 and step.z.abs() <= 101.0
  claim from.distance_to(from + step) <= stride + 1e-5

  moved = (from + step) - from
  prove (moved.x - step.x).abs() <= 1e-11
  prove (moved.y - step.y).abs() <= 1e-11
  prove (moved.z - step.z).abs() <= 1e-11
}
