// Who gets a favor.
import ./basket { Basket, Fate }
import ./flight { Flight }
import ./spectator { Spectator }
import ./vector { Vector }

const scooping_distance = 0.75

spec fn can_take(crowd: [Spectator], basket: Basket, person: Int, point: Vector) -> Bool {
  0 <= person < crowd.size and basket.held_count(person) < 2 and crowd[person].can_reach(point)
}

// The person who takes a favor that's at this point. If it has come within reach of several in one
// tick, the one who now has the most arm to spare counts as the first.
pub fn first_hand(crowd: [Spectator], basket: Basket, point: Vector) -> Int? {
  claim (result is none)
    == every person in 0..crowd.size { not can_take(crowd, basket, person, point) }
  claim if result is some(winner) {
    can_take(crowd, basket, winner, point) and is_first(crowd, basket, winner, point)
  }

  var best: Int? = none
  for person, spectator in crowd {
    // `best` is the first hand among those who have been looked at so far.
    invariant if best is some(leader) { can_take(crowd, basket, leader, point) }
    invariant every other in 0..person {
      if can_take(crowd, basket, other, point) {
        best is some(leader) and crowd[other].slack(point) <= crowd[leader].slack(point)
      }
    }

    if not spectator.can_reach(point) or not basket.has_free_hand(person) { continue }
    if best is some(rival) and crowd[rival].slack(point) >= spectator.slack(point) { continue }
    best = person
  }

  best
}

// Whether this person can reach the point, and nobody with a free hand got there before them.
spec fn is_first(crowd: [Spectator], basket: Basket, winner: Int, point: Vector) -> Bool {
  0 <= winner < crowd.size and crowd[winner].can_reach(point) and every rival in 0..crowd.size {
    if can_take(crowd, basket, rival, point) {
      crowd[rival].slack(point) <= crowd[winner].slack(point)
    }
  }
}

// This distance is the README's, so a slip in `scooping_distance` can't move it too.
spec fn can_scoop(crowd: [Spectator], basket: Basket, person: Int, landing: Vector) -> Bool {
  0 <= person < crowd.size
    and basket.held_count(person) < 2
    and crowd[person].position.distance_to(landing) <= 0.75
}

// The person who scoops up a favor that has landed here. A crowd is in the order of its places
// along the street, so a tie goes to the lower number.
fn nearest_feet(crowd: [Spectator], basket: Basket, landing: Vector) -> Int? {
  claim (result is none)
    == every person in 0..crowd.size { not can_scoop(crowd, basket, person, landing) }
  claim if result is some(winner) {
    can_scoop(crowd, basket, winner, landing) and is_nearest(crowd, basket, winner, landing)
  }

  var best: Int? = none
  for person, spectator in crowd {
    gap = spectator.position.distance_to(landing)
    if not (gap <= scooping_distance and basket.has_free_hand(person)) { continue }
    if best is some(rival) and crowd[rival].position.distance_to(landing) <= gap { continue }
    best = person
  }

  best
}

// Whether this person is near enough to scoop, and nobody with a free hand has a better right to.
spec fn is_nearest(crowd: [Spectator], basket: Basket, winner: Int, landing: Vector) -> Bool {
  if not (0 <= winner < crowd.size) { return false }
  gap = crowd[winner].position.distance_to(landing)
  gap <= 0.75 and every rival in 0..crowd.size {
    if can_scoop(crowd, basket, rival, landing) {
      rival_gap = crowd[rival].position.distance_to(landing)
      if rival < winner { gap < rival_gap } else { gap <= rival_gap }
    }
  }
}

// Decides what becomes of each favor that's in the air. `flights` has one for every favor that has
// been thrown.
pub fn settle(edit basket: Basket, crowd: [Spectator], flights: [Flight], now: F64) {
  proved require flights.size == basket.thrown
  claim basket.thrown == old basket.thrown and basket.fates.size == old basket.fates.size
  claim every favor, before in old basket.fates {
    if before == :in_air {
      is_fair(crowd, basket, basket.fates[favor], flights[favor], now)
    } else {
      basket.fates[favor] == before
    }
  }

  for favor, flight in flights {
    invariant every other, before in old basket.fates {
      if before == :in_air and other < favor {
        is_fair(crowd, basket, basket.fates[other], flights[other], now)
      } else {
        basket.fates[other] == before
      }
    }

    if basket.fates[favor] != :in_air { continue }
    spec earlier = basket
    settle_one(edit basket, crowd, favor, flight, now)
    prove every other in 0..favor {
      if is_fair(crowd, earlier, earlier.fates[other], flights[other], now) {
        is_fair(crowd, basket, earlier.fates[other], flights[other], now)
      }
    } by {
      stays_fair(crowd, earlier, basket, earlier.fates[other], flights[other], now)
    }
  }
}

fn settle_one(edit basket: Basket, crowd: [Spectator], favor: Int, flight: Flight, now: F64) {
  proved require basket.fates.get(favor) == some(Fate.in_air)
  claim is_fair(crowd, basket, basket.fates[favor], flight, now)
  claim every person: Int { basket.held_count(person) >= old basket.held_count(person) }

  if first_hand(crowd, basket, flight.position_at(now)) is some(person) {
    basket.give(favor, person)
  } else if flight.has_landed(now) {
    // By this tick the flight has run on a little past the place where it met the ground.
    match nearest_feet(crowd, basket, flight.landing()) {
      some(person) => basket.give(favor, person)
      none => basket.drop(favor)
    }
  }

  // The decision was fair before anyone's hand filled, and so it still is.
  prove is_fair(crowd, old basket, basket.fates[favor], flight, now)
  proof stays_fair(crowd, old basket, basket, basket.fates[favor], flight, now)
}

// Hands only fill up, so a later catch can't make an earlier decision unfair.
proof fn stays_fair(
  crowd: [Spectator],
  earlier: Basket,
  later: Basket,
  fate: Fate,
  flight: Flight,
  now: F64,
) {
  require every person: Int { later.held_count(person) >= earlier.held_count(person) }
  claim if is_fair(crowd, earlier, fate, flight, now) { is_fair(crowd, later, fate, flight, now) }
}

// Whether a favor that was in the air until now has met the right fate.
pub spec fn is_fair(
  crowd: [Spectator],
  basket: Basket,
  fate: Fate,
  flight: Flight,
  now: F64,
) -> Bool {
  (point, landing) = (flight.position_at(now), flight.landing())
  is_out_of_reach = every person in 0..crowd.size { not can_take(crowd, basket, person, point) }
  match fate {
    :caught(winner) => is_first(crowd, basket, winner, point)
      or (is_out_of_reach and point.z <= 0.0 and is_nearest(crowd, basket, winner, landing))
    :in_air => is_out_of_reach and not (point.z <= 0.0)
    :dropped => is_out_of_reach
      and point.z <= 0.0
      and every person in 0..crowd.size { not can_scoop(crowd, basket, person, landing) }
    :in_basket => false
  }
}
