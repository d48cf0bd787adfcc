// Who gets a favor.
import ./basket { Basket, Fate }
import ./spectator { Spectator }
import ./vector { Vector }

spec fn can_take(crowd: [Spectator], basket: Basket, person: Int, point: Vector) -> Bool {
  0 <= person < crowd.size and basket.held_count(person) < 2 and crowd[person].can_reach(point)
}

// The person who takes a favor that's at this point. If it has come within reach of several in one
// tick, the one who now has the most arm to spare counts as the first.
pub fn first_hand(crowd: [Spectator], basket: Basket, point: Vector) -> Int? {
  claim (result is none)
    == every person in 0..crowd.size { not can_take(crowd, basket, person, point) }
  claim if result is some(winner) {
    can_take(crowd, basket, winner, point) and is_first(crowd, basket, winner, point)
  }

  var best: Int? = none
  for person, spectator in crowd {
    // `best` is the first hand among those who have been looked at so far.
    invariant if best is some(leader) { can_take(crowd, basket, leader, point) }
    invariant every other in 0..person {
      if can_take(crowd, basket, other, point) {
        best is some(leader) and crowd[other].slack(point) <= crowd[leader].slack(point)
      }
    }

    if not spectator.can_reach(point) or not basket.has_free_hand(person) { continue }
    if best is some(rival) and crowd[rival].slack(point) >= spectator.slack(point) { continue }
    best = person
  }

  best
}

// Whether this person can reach the point, and nobody with a free hand got there before them.
spec fn is_first(crowd: [Spectator], basket: Basket, winner: Int, point: Vector) -> Bool {
  0 <= winner < crowd.size and crowd[winner].can_reach(point) and every rival in 0..crowd.size {
    if can_take(crowd, basket, rival, point) {
      crowd[rival].slack(point) <= crowd[winner].slack(point)
    }
  }
}

// Decides what becomes of each favor that's in the air. `points` has the position of every favor
// that has been thrown.
pub fn settle(edit basket: Basket, crowd: [Spectator], points: [Vector]) {
  proved require points.size == basket.thrown
  claim basket.thrown == old basket.thrown and basket.fates.size == old basket.fates.size
  claim every favor, before in old basket.fates {
    if before == :in_air {
      is_fair(crowd, basket, basket.fates[favor], points[favor])
    } else {
      basket.fates[favor] == before
    }
  }

  for favor, point in points {
    invariant every other, before in old basket.fates {
      if before == :in_air and other < favor {
        is_fair(crowd, basket, basket.fates[other], points[other])
      } else {
        basket.fates[other] == before
      }
    }

    if basket.fates[favor] != :in_air { continue }
    spec earlier = basket
    settle_one(edit basket, crowd, favor, point)
    prove every other in 0..favor {
      if is_fair(crowd, earlier, earlier.fates[other], points[other]) {
        is_fair(crowd, basket, earlier.fates[other], points[other])
      }
    } by {
      stays_fair(crowd, earlier, basket, earlier.fates[other], points[other])
    }
  }
}

fn settle_one(edit basket: Basket, crowd: [Spectator], favor: Int, point: Vector) {
  proved require basket.fates.get(favor) == some(Fate.in_air)
  claim is_fair(crowd, basket, basket.fates[favor], point)
  claim every person: Int { basket.held_count(person) >= old basket.held_count(person) }

  if first_hand(crowd, basket, point) is some(person) {
    basket.give(favor, person)
  } else if point.z <= 0.0 {
    basket.drop(favor)
  }
}

// Hands only fill up, so a later catch can't make an earlier decision unfair.
proof fn stays_fair(crowd: [Spectator], earlier: Basket, later: Basket, fate: Fate, point: Vector) {
  require every person: Int { later.held_count(person) >= earlier.held_count(person) }
  claim if is_fair(crowd, earlier, fate, point) { is_fair(crowd, later, fate, point) }
}

// Whether a favor that was in the air at this point has met the right fate.
pub spec fn is_fair(crowd: [Spectator], basket: Basket, fate: Fate, point: Vector) -> Bool {
  is_out_of_reach = every person in 0..crowd.size { not can_take(crowd, basket, person, point) }
  match fate {
    :caught(winner) => is_first(crowd, basket, winner, point)
    :in_air => is_out_of_reach and not (point.z <= 0.0)
    :dropped => is_out_of_reach and point.z <= 0.0
    :in_basket => false
  }
}
