// A position in meters, or a velocity in meters a second. On the screen x runs to the right, y
// comes toward the viewer, and z is the height above the street.
pub data Vector { x: F64 = 0.0, y: F64 = 0.0, z: F64 = 0.0 }
pub Vector is vector

pub fn up(height: F64) -> Vector { Vector { z: height } }

pub fn Vector.length(self) -> F64 { (@x * @x + @y * @y + @z * @z).sqrt() }
pub fn Vector.distance_to(self, other: Vector) -> F64 { (other - self).length() }
pub fn Vector.on_ground(self) -> Vector { Vector { x: @x, y: @y } }

// The same direction at another length. A vector of zero has no direction, and stays zero.
pub fn Vector.with_length(self, length: F64) -> Vector {
  if @length() == 0.0 { self } else { self * (length / @length()) }
}

pub fn Vector.limited_to(self, length: F64) -> Vector {
  if @length() <= length { self } else { @with_length(length) }
}
