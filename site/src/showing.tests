import ./helpers { named_routes }

test "she stops for 1.5 seconds before each throw, and her ride is the one that was planned" {
  route = each(named_routes + [Route.numbered(1), :numbered(412), :numbered(999)])
  var showing = Showing(route), stops = List<(Cue, Int)>()
  while not showing.parade.is_over() {
    if showing.cue() is some(cue) {
      if stops.last()?.0 != some(cue) { stops.push((cue, 0)) }
      stops[stops.size - 1].1 += 1
    }

    showing.tick()
  }

  expect stops == planner.plan(route).map(cue => (cue, 180))
  expect showing.parade.basket.score() == route.crowd_size()
}
