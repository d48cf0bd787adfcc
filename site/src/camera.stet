// Where a point of the street appears on the screen. The view is from above and in front, with no
// perspective, like a picture on a quilt.
import ./street { Street }
import ./vector { Vector }

// How much the ground is foreshortened.
pub const tilt = 0.68

// The view always has room for this many meters of picture, and shows more if it can.
const least_width = 13.0
const least_height = 12.6

// A point on the picture, with y pointing down. It's in meters unless it's said to be in pixels.
pub data Flat { x: F64 = 0.0, y: F64 = 0.0 }
pub Flat is vector

pub fn Flat.length(self) -> F64 { @x.hypot(@y) }

pub fn flatten(point: Vector) -> Flat { Flat { x: point.x, y: point.y * tilt - point.z } }

// `corner` is the top left of what's seen, and `scale` is in pixels a meter.
pub data Camera { corner: Flat, size: Flat, scale: F64 }

// A camera that looks a little ahead of the float, for a canvas of this size in pixels.
pub fn Camera.following(street: Street, now: F64, width: F64, height: F64) -> Camera {
  scale = min(width / least_width, height / least_height)
  size = Flat { x: width, y: height } / scale
  focus = flatten(street.pose_at(street.speed * now + size.x * 0.11).position)
  Camera { corner: focus - Flat { x: size.x * 0.5, y: size.y * 0.6 }, size, scale }
}

// The same view from further off, with more of the extra room below the street than above.
pub fn Camera.pulled_back(self, factor: F64) -> Camera {
  size = @size * factor
  Camera {
    corner: @corner - Flat { x: (size.x - @size.x) * 0.5, y: (size.y - @size.y) * 0.4 },
    size,
    scale: @scale / factor,
  }
}

pub fn Camera.pixel_of(self, point: Vector) -> Flat { (flatten(point) - @corner) * @scale }

pub fn Camera.ground_under(self, pixel: Flat) -> Vector {
  flat = @corner + pixel / @scale
  Vector { x: flat.x, y: flat.y / tilt }
}

// Whether anything within `margin` of this point could be seen.
pub fn Camera.sees(self, point: Vector, margin: F64) -> Bool {
  flat = flatten(point) - @corner
  -margin < flat.x < @size.x + margin and -margin < flat.y < @size.y + margin
}
