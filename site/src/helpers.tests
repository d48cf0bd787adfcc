import ./commentary
import ./flight { Throw }
import ./named { Named }
import ./parade { Parade }
import ./routes { Route }
import ./vector { Vector }

pub const named_routes = Named.all.map(named => Route.named(named))
pub const all_routes = named_routes + List.filled_by(999, i => Route.numbered(i + 1))

pub fn is_at(point: Vector, x: F64, y: F64, z: F64) -> Bool {
  point.distance_to(Vector { x, y, z }) < 0.01
}

// What the caption advises someone who is setting this throw.
pub fn advice(parade: Parade, plan: Throw) -> Text? {
  tip = try commentary.tip_about(parade, try commentary.child_aimed_at(parade, plan))
  tip.advice(parade, plan)
}
