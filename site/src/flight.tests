import math { pi }
import ./helpers { is_at }
import ./street { Stretch }

fn straight(speed: F64, bumps: List<F64> = []) -> Street {
  Street { stretches: [Stretch { length: 50.0 }], bumps, speed }
}

const to_the_left = Vector { y: -5.0 }

test "from a float that's standing still, every arc lands on its aim" (arc: Arc) {
  flight = Flight(straight(0.0), 3.0, Throw { aim: to_the_left, arc })
  expect is_at(flight.landing(), -0.9, -5.0, 0.0)
  expect flight.lands_at().is_near(3.0 + arc.seconds, 0.001)
}

test "the float's speed carries a lob further than a dart" {
  dart = Flight(straight(2.0), 0.45, Throw { aim: to_the_left, arc: :dart })
  lob = Flight(straight(2.0), 0.45, Throw { aim: to_the_left, arc: :lob })
  expect is_at(dart.landing(), 1.2, -5.0, 0.0)
  expect is_at(lob.landing(), 3.8, -5.0, 0.0)
}

test "a favor keeps the heading that it left with, though the float turns away" {
  bend = Street { stretches: [Stretch { length: 10.0 * pi, degrees: 180.0 }], speed: 2.0 }

  // A quarter of the way round a circle, the hand is at (10, 9.1), and moves at (0.18, 2).
  flight = Flight(bend, 2.5 * pi, Throw { aim: Vector {}, arc: :lob })
  expect is_at(flight.landing(), 10.342, 12.9, 0.0)
}

test "a throw goes long on the way up a bump, and short on the way down" {
  street = straight(2.0, bumps: [6.0])
  throw = Throw { aim: to_the_left, arc: :toss }
  expect Flight(street, 5.35 / 2.0, throw).landing().y.is_near(-5.77, 0.01)
  expect Flight(street, 6.65 / 2.0, throw).landing().y.is_near(-4.50, 0.01)
}

test "she can't throw further than ten meters" {
  flight = Flight(straight(0.0), 0.0, Throw { aim: Vector { y: 80.0, z: 9.0 }, arc: :toss })
  expect is_at(flight.landing(), -0.9, 10.0, 0.0)
}

test "a throw can be worked back from where it should land" (arc: Arc) {
  street = straight(2.0, bumps: [6.0])
  throw = Throw.landing_on(Vector { x: 7.0, y: 4.0 }, street, 2.7, arc)
  expect is_at(Flight(street, 2.7, throw).landing(), 7.0, 4.0, 0.0)
}

test "a point's distance from a flight's track is from its side, or from its nearer end" {
  // It's up for one second, and its shadow goes from (1, 2) to (5, 2).
  flight = Flight {
    thrown_at: 3.0,
    start: Vector { x: 1.0, y: 2.0, z: 3.5 },
    velocity: Vector { x: 4.0 },
  }

  for (x, y, distance) in [(3.0, 2.0, 0.0), (4.0, -1.0, 3.0), (-2.0, 6.0, 5.0), (8.0, 6.0, 5.0)] {
    expect flight.distance_from_track(Vector { x, y }).is_near(distance, 1e-9)
  }

  straight_down = Flight { ..flight, velocity: Vector {} }
  expect straight_down.distance_from_track(Vector { x: 4.0, y: 6.0 }) == 5.0
}
