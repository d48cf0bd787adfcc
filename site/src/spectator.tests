import ./helpers { is_at }

// Thrown from 3.5 m up with no lift, this falls for a second, and lands 4 m along y.
const drop_shot = Flight { thrown_at: 0.0, start: up(3.5), velocity: Vector { y: 4.0 } }

fn standing(build: Build, x: F64, y: F64) -> Spectator {
  Spectator("Someone", build, Vector { x, y })
}

test "nobody moves before they've noticed a favor" {
  tall = standing(:tall, 0.0, 4.0)
  expect tall.judge(drop_shot, 0.19) is none
  expect tall.judge(drop_shot, 0.21) is not none
}

test "a tall person steps forward to cut off a favor that a child has to wait for" {
  tall_spot = standing(:tall, 0.0, 4.0).judge(drop_shot, 0.35) else panic("no spot")
  child_spot = standing(:child, 0.0, 4.0).judge(drop_shot, 0.35) else panic("no spot")
  expect tall_spot.y < 2.9 and child_spot.y > 3.2
}

test "people ignore a favor that comes down too far from their place" {
  expect standing(:child, 1.6, 3.6).judge(drop_shot, 0.35) is none
  expect standing(:grown, 1.6, 3.6).judge(drop_shot, 0.35) is not none
  expect standing(:seated, 0.7, 3.6).judge(drop_shot, 0.35) is none
}

test "people run to a favor, and stroll back" {
  chasing = Spectator {
    ..standing(:grown, 0.0, 0.0),
    chase: Chase { favor: 0, spot: Vector { x: 1.0 } },
  }

  expect is_at(chasing.next_position(0.25, [chasing]), 0.5, 0.0, 0.0)
  expect is_at(chasing.next_position(9.0, [chasing]), 1.0, 0.0, 0.0)

  returning = Spectator { ..standing(:grown, 0.0, 0.0), position: Vector { x: 1.0 } }
  expect is_at(returning.next_position(0.25, [returning]), 0.8, 0.0, 0.0)
}

test "nobody walks through a neighbor" {
  chasing = Spectator {
    ..standing(:grown, 0.0, 0.0),
    chase: Chase { favor: 0, spot: Vector { x: 1.0 } },
  }

  expect is_at(chasing.next_position(0.25, [chasing, standing(:child, 0.8, 0.0)]), 0.3, 0.0, 0.0)
}

test "someone who is pushed aside goes no further than they could have walked" {
  chasing = Spectator {
    ..standing(:grown, 0.0, 0.0),
    chase: Chase { favor: 0, spot: Vector { x: 1.0 } },
  }

  expect is_at(chasing.next_position(0.05, [chasing, standing(:child, 0.2, 0.0)]), -0.1, 0.0, 0.0)
}

test "someone waits at a gap that's too narrow for them" {
  (left, right) = (standing(:child, 1.0, -0.3), standing(:child, 1.0, 0.3))
  var chasing = Spectator {
    ..standing(:tall, 0.0, 0.0),
    chase: Chase { favor: 0, spot: Vector { x: 2.0 } },
  }

  for _ in 0..120 {
    chasing.position = chasing.next_position(1.0 / 120.0, [chasing, left, right])
    expect [left, right].all(other => other.position.distance_to(chasing.position) >= 0.49)
  }

  expect 0.55 < chasing.position.x < 0.65
}

test "a person reaches an arm's length each way from their shoulders, wherever they've got to" {
  for (build, shoulder, arm) in [
    (Build.child, 0.7, 0.55),
    (:seated, 0.85, 0.65),
    (:grown, 1.25, 0.72),
    (:tall, 1.7, 0.95),
    (:stilts, 2.55, 0.95),
  ] {
    spectator = Spectator { ..standing(build, 0.0, 0.0), position: Vector { x: 3.0, y: -4.0 } }
    shoulders = Vector { x: 3.0, y: -4.0, z: shoulder }
    for way in [up(1.0), up(-1.0), Vector { x: 1.0 }, Vector { x: -0.48, y: 0.64, z: 0.6 }] {
      expect spectator.can_reach(shoulders + way * (arm - 0.001))
      expect not spectator.can_reach(shoulders + way * (arm + 0.001))
      expect spectator.slack(shoulders + way * 0.25).is_near(arm - 0.25, 0.001)
    }
  }
}
