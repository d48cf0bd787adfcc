// What the tests have in common. Those that open the page have more in player.tests.
import ./flight { Throw }
import ./named { Named }
import ./parade { Parade }
import ./routes { Route }
import ./street { Street }
import ./vector { Vector }

pub const thimble_lane = Route.named(:thimble_lane)
pub const grand_parade = Route.named(:grand_parade)
pub const named_routes = Named.all.map(named => Route.named(named))
pub const all_routes = named_routes + List.filled_by(999, i => Route.numbered(i + 1))

pub fn is_at(point: Vector, x: F64, y: F64, z: F64) -> Bool {
  point.distance_to(Vector { x, y, z }) < 0.01
}

// Someone's number in the crowd, which is also their number among the street's places.
pub fn number_of(parade: Parade, name: Str) -> Int {
  parade.crowd.find_where(spectator => spectator.name == name) else panic("no {name}")
}

// A ride with no throws yet, this long after it set off.
pub fn parade_at(route: Route, seconds: F64) -> Parade {
  var parade = route.parade()
  while parade.now() < seconds { parade.tick() }
  parade
}

// Where the pin stands for this throw, if it's set this long into a ride.
pub fn pin_for(street: Street, seconds: F64, throw: Throw) -> Vector {
  street.hand_at(seconds).on_ground() + throw.aim
}
