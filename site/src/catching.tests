import ./spectator { Build }
import ./vector { up }

fn pair() -> List<Spectator> {
  [Spectator("Pip", :child, Vector {}), Spectator("Mr. Heron", :tall, Vector { x: 0.5 })]
}

test "a favor goes to whoever can reach it" {
  expect first_hand(pair(), Basket(3), up(2.2)) == 1
  expect first_hand(pair(), Basket(3), up(0.4)) == 0
  expect first_hand(pair(), Basket(3), up(2.7)) is none
}

test "if two can reach it, it goes to the one with more arm to spare" {
  expect first_hand(pair(), Basket(3), up(1.0)) == 0
  expect first_hand(pair(), Basket(3), up(1.2)) == 1
}

test "someone whose hands are full is passed over" {
  var basket = Basket(3)
  for favor in 0..2 {
    basket.throw_next()
    basket.give(favor, 1)
  }

  expect first_hand(pair(), basket, up(1.2)) == 0
  expect first_hand(pair(), basket, up(2.2)) is none
}

// Thrown from 3.5 m up with no lift, this falls for a second, and lands at (0, 8).
const drop_shot = Flight { thrown_at: 0.0, start: up(3.5), velocity: Vector { y: 8.0 } }

// Someone whose feet are this far from that landing.
fn near_landing(build: Build, x: F64, y: F64) -> Spectator {
  Spectator("Someone", build, Vector { x, y: 8.0 + y })
}

// What becomes of favors that land together. At the next tick, their flight has run on 6 cm.
fn land(crowd: [Spectator], favors: Size = 1, now: F64 = 1.0075) -> List<Fate> {
  var basket = Basket(favors)
  for _ in 0..favors { basket.throw_next() }
  settle(edit basket, crowd, List.filled(favors, drop_shot), now)
  basket.fates
}

test "every build scoops up a favor that meets the ground within 0.75 m, on any side" {
  build = each(Build.all)
  for (x, y) in [(1.0, 0.0), (-1.0, 0.0), (0.0, 1.0), (0.0, -1.0)] {
    expect land([near_landing(build, x * 0.75, y * 0.75)]) == [:caught(0)]
    expect land([near_landing(build, x * 0.751, y * 0.751)]) == [:dropped]
  }

  expect land([near_landing(build, 0.53, 0.53)]) == [:caught(0)]
  expect land([near_landing(build, 0.54, 0.54)]) == [:dropped]
}

test "nobody scoops up a favor before it has landed" {
  expect land([near_landing(:grown, 0.0, 0.0)], now: 0.999) == [:in_air]
}

test "a scoop is measured to someone's feet, and not to their place" {
  (near, far) = (near_landing(:tall, 0.5, 0.0), near_landing(:tall, 2.0, 0.0))
  expect land([Spectator { ..far, position: near.home }]) == [:caught(0)]
  expect land([Spectator { ..near, position: far.home }]) == [:dropped]
}

test "the nearest person scoops, and of two who are equally near, the first along the street" {
  hat = near_landing(:tall, -0.5, 0.0)
  expect land([hat, near_landing(:child, 0.49, 0.0)]) == [:caught(1)]
  expect land([hat, near_landing(:child, 0.51, 0.0)]) == [:caught(0)]
  expect land([hat, near_landing(:child, 0.5, 0.0)]) == [:caught(0)]
}

test "someone who holds two leaves a scoop to the next nearest, and then it's dropped" {
  crowd = [near_landing(:child, -0.7, 0.0), near_landing(:tall, 0.1, 0.0)]
  expect land(crowd, favors: 5) == [:caught(1), :caught(1), :caught(0), :caught(0), :dropped]
}
