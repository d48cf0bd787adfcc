// Who gets a favor.
import ./basket { Basket, Fate }
import ./spectator { Spectator }
import ./vector { Vector }

pub spec fn can_take(crowd: [Spectator], basket: Basket, person: Int, point: Vector) -> Bool {
  0 <= person < crowd.size and basket.held_count(person) < 2 and crowd[person].can_reach(point)
}

// The person who takes a favor that's at this point. If it has come within reach of several at
// once, the first was the one who now has the most arm to spare.
pub fn first_hand(crowd: [Spectator], basket: Basket, point: Vector) -> Int? {
  claim (result is none)
    == every person in 0..crowd.size { not can_take(crowd, basket, person, point) }
  claim if result is some(winner) { is_first(crowd, basket, winner, point) }

  var best: Int? = none
  for person, spectator in crowd {
    if not spectator.can_reach(point) or not basket.has_free_hand(person) { continue }
    if best is some(rival) and crowd[rival].slack(point) >= spectator.slack(point) { continue }
    best = person
  }

  best
}

pub spec fn is_first(crowd: [Spectator], basket: Basket, winner: Int, point: Vector) -> Bool {
  can_take(crowd, basket, winner, point) and every rival in 0..crowd.size {
    if can_take(crowd, basket, rival, point) {
      crowd[rival].slack(point) <= crowd[winner].slack(point)
    }
  }
}
