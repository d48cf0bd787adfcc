test "a second catch fills a person's hands, and adds nothing to the score" {
  var basket = Basket(6)
  for _ in 0..5 { basket.throw_next() }
  basket.give(0, 7)
  expect basket.score() == 1 and basket.has_free_hand(7)
  basket.give(2, 7)
  expect basket.score() == 1 and not basket.has_free_hand(7)
  basket.give(1, 3)
  basket.drop(4)

  expect basket.score() == 2
  expect basket.favors(:caught(7)) == [0, 2]
  expect basket.tally() == Tally { in_basket: 1, in_air: 1, caught: 3, dropped: 1 }
}

test "a basket is empty once its last favor is thrown" {
  var basket = Basket(1)
  expect not basket.is_empty()
  basket.throw_next()
  expect basket.is_empty()
}
