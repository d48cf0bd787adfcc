import ./flight { Arc }
import ./helpers { grand_parade, number_of }

test "behind the menu, she throws 27, drops none and pleases 23" {
  var ridden = at_start(), ticks = List<Int>()
  expect ridden.street == grand_parade.street() and ridden.now() == 2.5
  while not ridden.is_over() {
    ridden.tick()
    autopilot.steer(edit ridden)
    if ridden.basket.thrown > ticks.size { ticks.push(ridden.ticks) }
  }

  expect ticks[..3] == [390, 520, 650]
  for favor, (arc, name) in [(Arc.lob, "Kai"), (:toss, "Tibby"), (:toss, "Nuri")] {
    // A bump would change how long it stays up, but there's none this early.
    flight = ridden.flights[favor]
    expect (flight.lands_at() - flight.thrown_at).is_near(arc.seconds, 0.01)
    expect ridden.basket.fates[favor] == :caught(number_of(ridden, name))
  }

  expect (ridden.basket.thrown, ridden.basket.tally().dropped, ridden.basket.score()) == (27, 0, 23)
}
