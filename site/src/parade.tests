import ./flight { Arc }
import ./spectator { Build }
import ./street { Stretch }
import ./vector { Vector }

// The float stands still unless it's given a speed, and the seamstress starts at x = -0.9.
fn parade_past(crowd: List<Spectator>, speed: F64 = 0.0, favors: Size = 5) -> Parade {
  Parade(Street { stretches: [Stretch { length: 8.0 }], speed }, crowd, favors)
}

fn standing(build: Build, ahead: F64, away: F64) -> Spectator {
  Spectator(build.name, build, Vector { x: ahead - 0.9, y: away })
}

fn Parade.aim(edit self, arc: Arc, ahead: F64, away: F64) {
  expect @throw(Throw { aim: Vector { x: ahead, y: away }, arc })
}

fn Parade.wait(edit self, seconds: F64) {
  for _ in 0..(seconds * 120.0).to_int_clamped() { @tick() }
}

fn tall_before_child() -> Parade {
  parade_past([standing(:tall, 0.0, 4.0), standing(:child, 0.0, 5.2)])
}

test "a tall person takes whatever is thrown to the child behind" (arc: Arc) {
  var parade = tall_before_child()
  parade.aim(arc, 0.0, 5.6)
  parade.wait(3.0)
  expect parade.basket.fates[0] == :caught(0)
}

test "a decoy draws the tall person aside, and the child gets the next throw" {
  var parade = tall_before_child()
  parade.aim(:lob, 2.0, 4.5)
  parade.wait(0.9)
  parade.aim(:dart, 0.0, 6.0)
  parade.wait(3.0)
  expect parade.basket.fates[..2] == [:caught(0), :caught(1)]
  expect parade.basket.score() == 2
}

test "someone who has gone for a decoy keeps to their spot when a second favor is up" {
  var parade = tall_before_child()
  parade.aim(:lob, 2.0, 4.5)
  parade.wait(0.3)
  decoy = parade.crowd[0].chase else panic("the decoy was ignored")
  parade.aim(:lob, -1.0, 4.5)
  while parade.basket.fates[0] == :in_air {
    expect parade.crowd[0].chase == decoy
    parade.tick()
  }

  parade.tick()
  expect decoy.favor == 0 and parade.crowd[0].chase?.favor == 1
}

test "once the tall person holds two, the third goes past to the child" {
  var parade = tall_before_child()
  for _ in 0..3 {
    parade.aim(:toss, 0.0, 5.6)
    parade.wait(3.0)
  }

  expect parade.news.map(item => item.outcome) == [:pleased(0), :repeat(0), :pleased(1)]
  expect parade.basket.score() == 2
}

test "three favors that arrive together fill two hands, and the third drops" {
  var parade = parade_past([standing(:grown, 0.0, 4.0)])
  for _ in 0..3 { parade.aim(:toss, 0.0, 4.5) }
  parade.wait(2.0)
  expect parade.news.map(item => item.outcome) == [:pleased(0), :repeat(0), :dropped]
}

test "someone who has all that they want stays put, but still catches what comes to hand" {
  var parade = parade_past([standing(:grown, 0.0, 4.0)])
  for ahead in [1.3, 1.3, 0.0] {
    parade.aim(:lob, ahead, 4.4)
    parade.wait(5.0)
  }

  expect parade.basket.fates[..3] == [:caught(0), :dropped, :caught(0)]
  expect parade.crowd[0].position == parade.crowd[0].home
}

fn Parade.distance_from_home(self, person: Int) -> F64 {
  @crowd[person].position.distance_to(@crowd[person].home)
}

test "each kind of person sets off after their own delay, and runs at their own pace" {
  for (build, reaction, pace) in [
    (Build.child, 0.35, 1.6),
    (:grown, 0.3, 2.0),
    (:tall, 0.2, 2.8),
    (:stilts, 0.25, 1.9),
  ] {
    var parade = parade_past([standing(build, 0.0, 4.0)])
    parade.aim(:lob, 0.8, 4.4)
    parade.wait(reaction - 0.01)
    expect parade.distance_from_home(0) == 0.0
    parade.wait(0.025)
    start = parade.distance_from_home(0)
    expect start > 0.0
    parade.wait(0.25)
    expect (parade.distance_from_home(0) - start).is_near(pace / 4.0, 0.001)
  }
}

test "a favor that falls just beyond a deck chair's reach is scooped up, or further off dropped" {
  // These land 0.73 m and 0.77 m away.
  for (ahead, fate) in [(0.7, Fate.caught(0)), (0.74, :dropped)] {
    var parade = parade_past([standing(:seated, 0.0, 4.0)])
    parade.aim(:lob, ahead, 4.2)
    parade.wait(1.89)
    expect parade.basket.fates[0] == :in_air
    parade.wait(0.03)
    expect parade.basket.fates[0] == fate
  }
}

test "someone on stilts who is after a decoy scoops up a dart without breaking stride" {
  var undisturbed = parade_past([standing(:stilts, 0.0, 4.0)])
  undisturbed.aim(:lob, 2.0, 4.5)
  undisturbed.wait(0.3)
  var parade = copy undisturbed

  // It lands 1.3 m from their place.
  parade.aim(:dart, 1.3, 4.0)
  for _ in 0..90 {
    parade.tick()
    undisturbed.tick()
    expect parade.crowd == undisturbed.crowd and parade.crowd[0].chase?.favor == 0
  }

  expect parade.basket.fates[..2] == [:in_air, :caught(0)]
}

test "someone who walks up to a dropped favor leaves it lying" {
  var parade = parade_past([standing(:stilts, 0.0, 4.0)])
  parade.aim(:dart, 1.8, 4.0)
  parade.wait(5.0)
  expect parade.basket.fates[0] == :dropped
  parade.aim(:lob, 2.4, 5.3)
  parade.wait(1.3)
  expect parade.crowd[0].position.distance_to(parade.flights[0].landing()) < 0.75
  expect parade.basket.fates[0] == :dropped
}

test "a throw from a moving float misses, unless it allows for the speed" {
  var parade = parade_past([standing(:seated, 0.0, 4.0)], speed: 2.0)
  parade.aim(:toss, 0.0, 4.5)
  parade.aim(:toss, -2.3, 4.5)
  parade.wait(2.0)
  expect parade.basket.fates[..2] == [:dropped, :caught(0)]
}

test "nothing is thrown from an empty basket" {
  var parade = parade_past([], favors: 1)
  parade.aim(:dart, 0.0, 4.0)
  expect not parade.throw(Throw { aim: Vector {}, arc: :dart })
}

test "the parade waits for a favor that's thrown at the last moment, and takes no more" {
  var parade = parade_past([], speed: 2.0)
  parade.wait(3.9)
  parade.aim(:lob, 0.0, 4.0)
  parade.wait(0.5)
  expect not parade.is_over() and not parade.throw(Throw { aim: Vector {}, arc: :dart })
  parade.wait(1.5)
  expect parade.is_over()
}

test "any throw that can be set is down within three seconds, even off a bump" (
  throw: Throw,
  ticks: u8,
) {
  street = Street { stretches: [Stretch { length: 8.0, degrees: 40.0 }], bumps: [3.0], speed: 3.0 }
  var parade = Parade(street, [standing(:tall, 4.0, -4.0)], 1)
  for _ in 0..ticks { parade.tick() }
  expect parade.throw(throw)
  parade.wait(3.0)
  expect parade.basket.fates[0] is :caught(_) | :dropped and parade.is_over()
}

type Decimeters = Int where -70 <= it <= 70
data Move { arc: Arc, ahead: Decimeters, away: Decimeters, ticks: u8 }

test "however the throws go, the parade ends and its news adds up to the score" (
  moves: List<Move>,
) {
  crowd = Build.all.map(build => standing(build, F64(Int(build)), 4.0))
  var parade = parade_past(crowd, speed: 2.0, favors: 8)
  for move in moves[..min(moves.size, 10)] {
    aim = Vector { x: F64(move.ahead), y: F64(move.away) } / 10.0
    _ = parade.throw(Throw { aim, arc: move.arc })
    for _ in 0..move.ticks / 4 { parade.tick() }
  }

  parade.wait(6.0)
  expect parade.is_over()
  expect parade.news.size == parade.basket.thrown
  expect parade.news.count(item => item.outcome is :pleased(_)) == parade.basket.score()
  for item in parade.news {
    expect parade.basket.fates[item.favor] == match item.outcome {
      :pleased(person) | :repeat(person) => :caught(person)
      :dropped => :dropped
    }
  }
}

test "however the throws go, people pick spots near their places, keep clear and get back" (
  moves: List<Move>,
) {
  crowd = Build.all.map(build => standing(build, F64(Int(build)) - 2.0, 4.0))
  ranges = [0.9, 0.0, 1.3, 2.2, 1.9]
  var parade = parade_past(crowd, favors: 6)
  for move in moves[..min(moves.size, 6)] {
    parade.aim(move.arc, F64(move.ahead) / 20.0, 4.5 + F64(move.away) / 40.0)
    for _ in 0..move.ticks {
      parade.tick()
      for person, spectator in parade.crowd {
        if spectator.chase is some(chase) {
          expect chase.spot.distance_to(spectator.home) <= ranges[person] + 1e-9
        }

        expect parade.crowd.count(other => other.position.distance_to(spectator.position) < 0.49)
          == 1
      }
    }
  }

  // Strolling round a neighbor who is right in the way takes several seconds.
  parade.wait(30.0)
  expect parade.crowd.all(spectator => spectator.position == spectator.home)
}
