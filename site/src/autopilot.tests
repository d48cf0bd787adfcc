import ./helpers { grand_parade, number_of, parade_at }

test "behind the menu, she throws 27, drops none and pleases 23" {
  var parade = parade_at(grand_parade, 2.5), ticks = List<Int>()
  while not parade.is_over() {
    parade.tick()
    steer(edit parade)
    if parade.basket.thrown > ticks.size { ticks.push(parade.ticks) }
  }

  expect ticks[..3] == [390, 520, 650]
  for favor, (arc, name) in [(Arc.lob, "Kai"), (:toss, "Tibby"), (:toss, "Nuri")] {
    // A bump would change how long it stays up, but there's none this early.
    flight = parade.flights[favor]
    expect (flight.lands_at() - flight.thrown_at).is_near(arc.seconds, 0.01)
    expect parade.basket.fates[favor] == :caught(number_of(parade, name))
  }

  expect (parade.basket.thrown, parade.basket.tally().dropped, parade.basket.score()) == (27, 0, 23)
}
