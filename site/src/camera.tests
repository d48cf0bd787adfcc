import ./helpers { is_at }
import ./street { Stretch }

const avenue = Street { stretches: [Stretch { length: 50.0 }], speed: 2.0 }

test "a point on the ground is found again under its own pixel" {
  camera = Camera.following(avenue, 5.0, 1200.0, 630.0)
  expect is_at(camera.ground_under(camera.pixel_of(Vector { x: 13.0, y: -4.0 })), 13.0, -4.0, 0.0)
}

test "both sidewalks are in view, on a phone and on a wide screen" {
  for (width, height) in [(390.0, 600.0), (1900.0, 700.0), (800.0, 250.0)] {
    camera = Camera.following(avenue, 5.0, width, height)
    expect camera.sees(Vector { x: 6.0, y: -5.5, z: 3.0 }, 0.0)
    expect camera.sees(Vector { x: 17.0, y: 6.5 }, 0.0)
  }
}
