import ./commentary
import ./helpers { all_routes, pin_for, thimble_lane }
import ./medals

// A ride of the player's own, and each person who was seen to go for each favor.
data Replay { parade: Parade, chases: Set<(Int, Int)> }

fn replay(route: Route, cues: [Cue]) -> Replay {
  var parade = route.parade(), chases = Set<(Int, Int)>()
  while not parade.is_over() {
    if cues.first_where(cue => cue.tick == parade.ticks) is some(cue) {
      expect cue.throw.aim.length() <= 10.0 and cue.throw.aim.z == 0.0
      expect_decoy_has_worked(parade, cues, cue)
      expect_in_view(parade, cue)
      expect parade.throw(cue.throw)
    }

    parade.tick()
    for person, spectator in parade.crowd {
      if spectator.chase is some(chase) { chases.add((person, chase.favor)) }
    }
  }

  Replay { parade, chases }
}

// These are the street's sizes on two phones, upright and on their sides, and on a laptop.
fn expect_in_view(parade: Parade, cue: Cue) {
  pin = pin_for(parade.street, parade.now(), cue.throw)
  for (width, height) in [
    (360.0, 415.0), (667.0, 247.0), (740.0, 232.0), (800.0, 232.0), (1280.0, 672.0),
  ] {
    camera = Camera.following(parade.street, parade.now(), width, height)
    expect camera.sees(pin, 0.0)
    expect width > height or camera.sees(parade.crowd[cue.purpose.catcher()].position, -0.3)
  }
}

// When she throws to someone for whom there was a decoy, their top hat is away after that.
fn expect_decoy_has_worked(parade: Parade, cues: [Cue], now: Cue) {
  for favor, cue in cues {
    if cue.purpose is :decoy(guard, ward) and now.purpose == :gift(ward) {
      (hat, place) = (parade.crowd[guard], parade.crowd[ward].home)
      expect hat.build is :tall | :stilts and hat.chase?.favor == some(favor)
      expect hat.position.distance_to(place) > hat.home.distance_to(place)
    }
  }
}

test "on every street, her throws earn a player gold, and each does what it's meant to" {
  route = each(all_routes)
  cues = plan(route)
  Replay { parade, chases } = replay(route, cues)
  expect parade.basket.thrown == cues.size and parade.basket.score() == route.crowd_size()
  expect medals.medal_for(parade.basket.score(), parade.crowd.size) == :gold
  expect cues.any(cue => cue.purpose is :decoy(_, _))
  for favor, cue in cues {
    expect favor == 0 or F64(cue.tick - cues[favor - 1].tick) / F64(ticks_a_second) >= 0.25
    match cue.purpose {
      :gift(person) => expect parade.basket.fates[favor] == :caught(person)
      :decoy(guard, ward) => {
        expect chases.has((guard, favor))
        expect parade.basket.favors(:caught(ward)).any(later => later > favor)
      }
    }
  }
}

test "her twelve throws on Thimble Lane" {
  parade = thimble_lane.parade()
  expect plan(thimble_lane).map(cue => (F64(cue.tick) / 120.0, commentary.announce(parade, cue)))
    == [
      (1.75, "A toss for Robin."),
      (4.25, "A toss for Pip."),
      (5.25, "A toss for Jules."),
      (7.5, "A toss for Old Fen."),
      (12.0, "A lob to draw Lofty Sam away from Wren."),
      (13.25, "A dart for Wren."),
      (16.0, "A toss for Noor."),
      (17.0, "A toss for Bo."),
      (18.5, "A toss for Old Sidney."),
      (21.75, "A lob to draw Big Alder away from Kit."),
      (23.0, "A dart for Kit."),
      (24.75, "A toss for Minnow."),
    ]
}

test "the 1,003 shown rides have 22,248 throws, of which 4,677 are decoys" {
  set_time_limit(5m)
  cues = all_routes.flat_map(plan)
  expect cues.size == 22248 and cues.count(cue => cue.purpose is :decoy(_, _)) == 4677
}
