import ./camera { tilt }
import ./flight { Arc, Throw }
import ./helpers { all_routes, named_routes }
import ./street { half_width }

test "everyone has their own name, and room to stand on the sidewalk" {
  route = each(all_routes)
  places = route.places()
  expect Set.of(places.map(place => place.name)).size == places.size
  expect places.map(place => place.along) == places.map(place => place.along).sorted()
  expect places.all(place => place.side.abs() > half_width + 0.5)

  crowd = route.parade().crowd
  expect crowd.all(a => crowd.count(b => a.home.distance_to(b.home) < 1.0) == 1)
}

test "each row of the table has its spare favors and its guide" {
  for number in 1..=999 {
    route = Route.numbered(number)
    parade = route.parade()
    expect route.title() == "Street {number}" and parade.crowd.size == route.crowd_size()
    expect (parade.basket.fates.size - parade.crowd.size, route.thread()) == match number {
      1..=99 => (3, 1.0)
      100..=499 => (2, 0.55)
      else => (1, 0.4)
    }
  }
}

test "each street leads on to the next, from Thimble Lane to Street 999" {
  for i, route in all_routes {
    expect route.next() == all_routes.get(i + 1) and route.index() == i
  }
}

test "nobody is hidden behind someone taller" {
  route = each(all_routes)
  crowd = route.parade().crowd
  hidden = crowd.filter(behind => crowd.any(front => {
    gap = front.home - behind.home
    is_covered = front.build.height() - gap.y * tilt > behind.build.shoulder
    gap.y > 0.0 and gap.x.abs() < 0.75 and is_covered
  }))

  expect hidden.map(spectator => spectator.name) == []
}

fn Parade.empty_handed(self) -> List<Spectator> {
  var found = List<Spectator>()
  for person, spectator in @crowd {
    if not @basket.is_pleased(person) { found.push(spectator) }
  }

  found
}

fn Parade.wait(edit self, ticks: Int) {
  for _ in 0..ticks { @tick() }
}

// Throws so as to land `beyond` past someone's place, and `aside` along the street from it.
fn Parade.throw_at(edit self, place: Place, arc: Arc, beyond: F64, aside: F64 = 0.0) {
  pose = @street.pose_at(place.along + aside)
  target = pose.offset(right: place.side + beyond * place.side.sign())
  _ = @throw(Throw.landing_on(target, @street, @now(), arc))
}

fn Parade.let_favors_land(edit self) {
  while @basket.fates.has(:in_air) { @tick() }
}

// Plays a copy of the parade to its end, and gives everyone one well-aimed toss in passing.
fn without_decoys(route: Route) -> Parade {
  var parade = route.parade()
  for place in route.places() {
    while parade.now() * parade.street.speed < place.along - 1.0 { parade.tick() }
    parade.throw_at(place, :toss, 0.5)
  }

  parade.let_favors_land()
  parade
}

test "good aim alone leaves some children with nothing" {
  route = each(all_routes)
  parade = without_decoys(route)
  expect parade.empty_handed().count(spectator => spectator.build == :child) >= 2
}

// The parade just after one throw to this person, if some throw would reach them from here.
fn after_pleasing(parade: Parade, person: Int, place: Place) -> Parade? {
  for arc in Arc.all {
    for beyond in [0.3, 0.9, 1.8] {
      var thrown = parade
      thrown.throw_at(place, arc, beyond)
      if pleases(thrown, person) { return thrown }
    }
  }

  none
}

// Whether this person will be pleased once everything has come down, with no favor wasted.
fn pleases(take parade: Parade, person: Int) -> Bool {
  parade.let_favors_land()
  parade.basket.is_pleased(person) and parade.basket.score() == parade.basket.thrown
}

fn after_decoy(parade: Parade, person: Int, place: Place, guard: Place) -> Parade? {
  for aside in [1.9, -1.9] {
    var lured = parade
    lured.throw_at(guard, :lob, 0.3, aside: aside)
    lured.wait(100)
    if after_pleasing(lured, person, place) is some(thrown) { return thrown }
  }

  none
}

// The order in which to please people. A guard's own favor is saved to serve as a decoy.
fn guards_last(places: [Place]) -> List<Int> {
  List.filled_by(places.size, i => i).sorted_by(i => {
    places[i].along + (if places[i].build.is_greedy() { 2.0 } else { 0.0 })
  })
}

// A player who tries throws in their head, and turns to a decoy for a child who has a guard.
fn with_foresight(route: Route) -> Parade {
  var parade = route.parade()
  places = route.places()
  for person in guards_last(places) {
    place = places[person]
    while parade.now() * parade.street.speed < place.along - 6.0 { parade.tick() }
    for _ in 0..16 {
      if pleases(parade, person) { break }
      guard = places.first_where(
        other => other.build.is_greedy()
          and other != place
          and (other.along - place.along).abs() < 1.5
      )
      direct = after_pleasing(parade, person, place)
      if direct is some(thrown) {
        parade = thrown
      } else if guard is some(tall) and after_decoy(parade, person, place, tall) is some(thrown) {
        parade = thrown
      } else {
        parade.wait(30)
      }
    }
  }

  parade.let_favors_land()
  parade
}

test "everyone on every named street can be pleased" {
  set_time_limit(120s)
  for route in named_routes {
    expect with_foresight(route).empty_handed().map(spectator => spectator.name) == []
  }
}
