import ./helpers { is_at }

// Ten meters of straight, and then a quarter of a circle whose radius is ten meters.
const corner = Street {
  stretches: [Stretch { length: 10.0 }, Stretch { length: 5.0 * pi, degrees: 90.0 }],
  bumps: [6.0],
  speed: 2.0,
}

test "a street follows its bends, and runs on straight past its ends" {
  expect is_at(corner.pose_at(-3.0).position, -3.0, 0.0, 0.0)
  expect is_at(corner.pose_at(10.0 + 2.5 * pi).position, 17.07, 2.93, 0.0)
  expect is_at(corner.pose_at(corner.length()).position, 20.0, 10.0, 0.0)
  expect is_at(corner.pose_at(corner.length() + 4.0).offset(right: 1.0), 19.0, 14.0, 0.0)
}

test "on a level straight, the hand moves as the float does" {
  expect is_at(corner.hand_at(1.0), 1.1, 0.0, 2.3)
  expect is_at(corner.hand_velocity_at(1.0), 2.0, 0.0, 0.0)
}

test "a bend turns the hand's motion, and swings it outward" {
  // Halfway round, it goes 2 m/s ahead and 0.9 m × 0.2 rad/s to the left, at 45 degrees.
  expect is_at(corner.hand_velocity_at(5.0 + 1.25 * pi), 1.541, 1.287, 0.0)
}

test "a bump lifts the hand on the way up, and drops it on the way down" {
  // The steepest slope is 0.32 m × π / 2.6 m, a quarter of the way along.
  expect is_at(corner.hand_velocity_at(5.35 / 2.0), 2.0, 0.0, 0.773)
  expect is_at(corner.hand_at(3.0), 5.1, 0.0, 2.62)
  expect is_at(corner.hand_velocity_at(6.65 / 2.0), 2.0, 0.0, -0.773)
}
