import ./vector { up }

fn pair() -> List<Spectator> {
  [Spectator("Pip", :child, Vector {}), Spectator("Mr. Heron", :tall, Vector { x: 0.5 })]
}

test "a favor goes to whoever can reach it" {
  expect first_hand(pair(), Basket(3), up(2.2)) == 1
  expect first_hand(pair(), Basket(3), up(0.4)) == 0
  expect first_hand(pair(), Basket(3), up(2.7)) is none
}

test "if two can reach it, it goes to the one with more arm to spare" {
  expect first_hand(pair(), Basket(3), up(1.0)) == 0
  expect first_hand(pair(), Basket(3), up(1.2)) == 1
}

test "someone whose hands are full is passed over" {
  var basket = Basket(3)
  for favor in 0..2 {
    basket.throw_next()
    basket.give(favor, 1)
  }

  expect first_hand(pair(), basket, up(1.2)) == 0
  expect first_hand(pair(), basket, up(2.2)) is none
}
