import ./camera { tilt }
import ./flight { Throw }
import ./helpers { all_routes }
import ./street { half_width }

test "everyone has their own name, and room to stand on the sidewalk" {
  route = each(all_routes)
  places = route.places()
  expect Set.of(places.map(place => place.name)).size == places.size
  expect places.map(place => place.along) == places.map(place => place.along).sorted()
  expect places.all(place => place.side.abs() > half_width + 0.5)

  crowd = route.parade().crowd
  expect crowd.all(a => crowd.count(b => a.home.distance_to(b.home) < 1.0) == 1)
}

test "each row of the table has its spare favors and its guide" {
  for number in 1..=999 {
    route = Route.numbered(number)
    parade = route.parade()
    expect route.title() == "Street {number}" and parade.crowd.size == route.crowd_size()
    expect (parade.basket.fates.size - parade.crowd.size, route.thread()) == match number {
      1..=99 => (3, 1.0)
      100..=499 => (2, 0.55)
      else => (1, 0.4)
    }
  }
}

test "each street leads on to the next, from Thimble Lane to Street 999" {
  for i, route in all_routes {
    expect route.next() == all_routes.get(i + 1) and route.index() == i
  }
}

test "nobody is hidden behind someone taller" {
  route = each(all_routes)
  crowd = route.parade().crowd
  hidden = crowd.filter(behind => crowd.any(front => {
    gap = front.home - behind.home
    is_covered = front.build.height() - gap.y * tilt > behind.build.shoulder
    gap.y > 0.0 and gap.x.abs() < 0.75 and is_covered
  }))

  expect hidden.map(spectator => spectator.name) == []
}

fn Parade.empty_handed(self) -> List<Spectator> {
  var found = List<Spectator>()
  for person, spectator in @crowd {
    if not @basket.is_pleased(person) { found.push(spectator) }
  }

  found
}

// Plays a copy of the parade to its end, and gives everyone one well-aimed toss in passing.
fn without_decoys(route: Route) -> Parade {
  var parade = route.parade()
  for place in route.places() {
    while parade.now() * parade.street.speed < place.along - 1.0 { parade.tick() }
    behind = parade.street.pose_at(place.along).offset(right: place.side + 0.5 * place.side.sign())
    _ = parade.throw(Throw.landing_on(behind, parade.street, parade.now(), :toss))
  }

  while parade.basket.fates.has(:in_air) { parade.tick() }
  parade
}

test "good aim alone leaves some children with nothing" {
  route = each(all_routes)
  parade = without_decoys(route)
  expect parade.empty_handed().count(spectator => spectator.build == :child) >= 2
}
