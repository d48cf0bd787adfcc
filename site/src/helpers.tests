import ./vector { Vector }

pub fn is_at(point: Vector, x: F64, y: F64, z: F64) -> Bool {
  point.distance_to(Vector { x, y, z }) < 0.01
}
