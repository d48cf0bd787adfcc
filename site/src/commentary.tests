import ./routes { Route }
import ./street { Stretch }

test "the float's motion is described on a straight, a bend and both sides of a bump" {
  street = Street {
    stretches: [
      Stretch { length: 10.0 },
      Stretch { length: 10.0, degrees: -30.0 },
      Stretch { length: 10.0, degrees: 30.0 },
    ],
    bumps: [6.0, 24.0],
    speed: 2.0,
  }

  expect motion(street, 1.0) == "The float is doing 2.0 m/s."
  expect motion(street, 2.7)
    == "The float is doing 2.0 m/s, and rising on a bump, so throws go long."
  expect motion(street, 7.0) == "The float is doing 2.0 m/s round a left bend."
  expect motion(street, 12.3)
    == "The float is doing 2.0 m/s round a right bend, and dropping off a bump, so throws fall short."
}

test "there's no talk of decoys for a child who stands alone" {
  parade = Route.thimble_lane.parade()
  pip = parade.crowd.first_where(spectator => spectator.name == "Pip") else panic("no Pip")
  var later = parade
  for _ in 0..840 { later.tick() }
  expect advice(later, Throw.landing_on(pip.home, later.street, later.now(), :toss)) is none
}
