// One ride down a street: the float, the crowd and the favors, moved on in small, equal ticks.
import ./basket { Basket, Fate }
import ./catching
import ./flight { Flight, Throw }
import ./spectator { Build, Chase, Spectator }
import ./street { Street }
import ./vector { Vector }

// At this rate the fastest favor moves about 17 cm in a tick, which is far less than an arm.
pub const ticks_a_second = 120

// What became of a favor. A repeat is a catch by someone who already had one.
pub type Outcome = pleased(person: Int) | repeat(person: Int) | dropped
pub data News { favor: Int, outcome: Outcome, at: F64 }

pub type Parade {
  pub readonly street: Street,
  pub readonly crowd: List<Spectator>,
  pub readonly basket: Basket,
  // The flight of each favor that has been thrown, by the favor's number.
  pub readonly flights: List<Flight> = [],
  pub readonly news: List<News> = [],
  pub readonly ticks: Int = 0,
}
  claim @flights.size == @basket.thrown
  // Whoever holds a favor is on this street.
  claim every fate in @basket.fates {
    if fate is :caught(person) { 0 <= person < @crowd.size }
  }
  claim every method { follows_from(old self, self) }

// What nothing may change, once a parade has set off.
spec fn follows_from(before: Parade, after: Parade) -> Bool {
  identical(after.street, before.street)
    and after.basket.fates.size == before.basket.fates.size
    and after.flights.size >= before.flights.size
    and (every favor, flight in before.flights { identical(after.flights[favor], flight) })
    and (every favor, fate in before.basket.fates {
      if fate is :caught(_) | :dropped { after.basket.fates[favor] == fate }
    })
    and after.crowd.size == before.crowd.size
    and (every person, spectator in before.crowd { is_same_person(spectator, after.crowd[person]) })
}

spec fn is_same_person(before: Spectator, after: Spectator) -> Bool {
  identical(after, Spectator { ..before, position: after.position, chase: after.chase })
    and (if before.build == :seated { identical(after.position, before.position) })
}

// These speeds, in meters a second, are the README's. They aren't read from the table of builds, so
// a slip there can't move the limit too.
spec fn is_one_step(build: Build, from: Vector, to: Vector) -> Bool {
  speed = match build {
    :seated => return identical(to, from)
    :child => 1.6
    :stilts => 1.9
    :grown => 2.0
    :tall => 2.8
  }

  identical(to, from) or from.distance_to(to) <= speed / 120.0 + 2e-5
}

// Top hats chase until they hold two, and the rest until they hold one. They stay with a favor, and
// with the spot that they picked for it, until it comes down, which is why a decoy works. Otherwise
// they go for a favor in the air if they judge that any is worth it.
spec fn is_right_chase(
  chase: Chase?,
  person: Int,
  before: Spectator,
  basket: Basket,
  flights: [Flight],
  now: F64,
) -> Bool {
  enough = if before.build is :tall | :stilts { 2 } else { 1 }
  if basket.held_count(person) >= enough { return chase is none }
  if before.chase is some(kept) and basket.fates.get(kept.favor) == some(Fate.in_air) {
    return identical(chase, before.chase)
  }

  match chase {
    some(fresh) => 0 <= fresh.favor < flights.size
      and basket.fates.get(fresh.favor) == some(Fate.in_air)
      and identical(before.judge(flights[fresh.favor], now), some(fresh.spot))
    none => every favor, flight in flights {
      if basket.fates.get(favor) == some(Fate.in_air) { before.judge(flight, now) is none }
    }
  }
}

pub fn Parade.new(take street: Street, take crowd: List<Spectator>, favors: Size) -> Parade {
  claim identical(result.street, street) and identical(result.crowd, crowd) and result.ticks == 0
  claim result.basket.fates.size == favors and result.basket.thrown == 0

  Parade { street, crowd, basket: Basket(favors) }
}

// The seconds since the float set off.
pub fn Parade.now(self) -> F64 { F64(@ticks) / F64(ticks_a_second) }

// How much of the street is behind the float, from 0 to 1.
pub fn Parade.progress(self) -> F64 { min(@now() * @street.speed / @street.length(), 1.0) }

fn Parade.is_at_end(self) -> Bool { @progress() >= 1.0 }

pub fn Parade.can_throw(self) -> Bool {
  claim result == (@basket.fates.has(:in_basket) and not (@progress() >= 1.0))

  not @basket.is_empty() and not @is_at_end()
}

// A parade waits for its last favor to come down.
pub fn Parade.is_over(self) -> Bool {
  claim result
    == (@progress() >= 1.0
      and every fate in @basket.fates { fate is :caught(_) | :dropped | :in_basket })

  @is_at_end() and not @basket.fates.has(:in_air)
}

// Nothing is in the air, and there has been a second in which to see where the last favor went.
pub fn Parade.is_quiet(self) -> Bool {
  not @basket.fates.has(:in_air) and @news.all(item => @now() - item.at > 1.0)
}

pub fn Parade.everyone(self) -> List<Int> { List.filled_by(@crowd.size, person => person) }

pub fn Parade.children(self) -> List<Int> {
  claim result == range_list(0, @crowd.size).filter(person => @crowd[person].build == :child)

  @everyone().filter(person => @crowd[person].build == :child)
}

// The nearest person who has no favor, and isn't already chasing one.
pub fn Parade.nearest_hopeful(self) -> Int? {
  hand = @street.hand_at(@now())
  @everyone()
    .filter(person => not @basket.is_pleased(person) and @crowd[person].chase is none)
    .min_by(person => @crowd[person].position.distance_to(hand))
}

// Returns false if there's nothing left to throw, or no street left to throw it from.
pub fn Parade.throw(edit self, throw: Throw) -> Bool {
  claim result == old @can_throw()
  claim @basket.fates.size == old @basket.fates.size
  claim @ticks == old @ticks and identical(@crowd, old @crowd)
  claim if result {
    identical(@flights[old @basket.thrown], Flight(@street, @now(), throw))
  }

  claim every favor, before in old @basket.fates {
    @basket.fates[favor] == (if result and favor == old @basket.thrown { :in_air } else { before })
  }

  if not @can_throw() { return false }
  flight = Flight(@street, @now(), throw)
  @basket.throw_next()
  @flights.push(flight)
  true
}

pub fn Parade.tick(edit self) {
  claim @basket.fates.size == old @basket.fates.size
  claim @ticks == old @ticks + 1 and identical(@flights, old @flights)

  // Nobody gets to a favor faster than they can run.
  claim every person, before in old @crowd {
    is_one_step(before.build, before.position, @crowd[person].position)
  }

  claim every person, before in old @crowd {
    is_right_chase(@crowd[person].chase, person, before, old @basket, @flights, @now())
  }

  // A favor that's in the air goes to the first free hand that can reach it, or as it lands to the
  // nearest who can scoop it up. No other favor changes its fate.
  claim every favor, before in old @basket.fates {
    if before == :in_air {
      catching.is_fair(@crowd, @basket, @basket.fates[favor], @flights[favor], @now())
    } else {
      @basket.fates[favor] == before
    }
  }

  // A favor that has landed is dropped, unless it goes to someone who stands within 0.75 m of it.
  claim every favor, flight in @flights {
    if old @basket.fates[favor] == :in_air and flight.position_at(@now()).z <= 0.0 {
      match @basket.fates[favor] {
        :caught(person) => if @crowd[person].position.z == 0.0 {
          @crowd[person].position.distance_to(flight.landing()) <= 0.75
        }
        :dropped => true
        :in_air | :in_basket => false
      }
    }
  }

  @ticks += 1
  now = @now()
  airborne = @basket.favors(:in_air)
  move_crowd(edit @crowd, @basket, @flights, airborne, now)
  catching.settle(edit @basket, @crowd, @flights, now)
  report(edit @news, @basket, airborne, now)
}

fn move_crowd(
  edit crowd: List<Spectator>,
  basket: Basket,
  flights: [Flight],
  airborne: [Int],
  now: F64,
) {
  proved require lists_airborne(airborne, basket)
  claim crowd.size == old crowd.size
  claim every person, before in old crowd {
    is_same_person(before, crowd[person])
      and is_one_step(before.build, before.position, crowd[person].position)
      and is_right_chase(crowd[person].chase, person, before, basket, flights, now)
  }

  for person in 0..crowd.size {
    invariant every other, before in old crowd {
      if other < person {
        is_same_person(before, crowd[other])
          and is_one_step(before.build, before.position, crowd[other].position)
          and is_right_chase(crowd[other].chase, other, before, basket, flights, now)
      } else {
        identical(crowd[other], before)
      }
    }

    crowd[person].chase = choose(person, crowd[person], basket, flights, airborne, now)
    crowd[person].position = crowd[person].next_position(1.0 / F64(ticks_a_second), crowd)
  }
}

spec fn lists_airborne(favors: [Int], basket: Basket) -> Bool {
  every favor: Int {
    favors.has(favor) == (basket.fates.get(favor) == some(Fate.in_air))
  }
}

fn choose(
  person: Int,
  spectator: Spectator,
  basket: Basket,
  flights: [Flight],
  airborne: [Int],
  now: F64,
) -> Chase? {
  proved require lists_airborne(airborne, basket)
  claim is_right_chase(result, person, spectator, basket, flights, now)

  if basket.held_count(person) >= spectator.build.wants { return none }
  if spectator.chase is some(chase) and airborne.has(chase.favor) { return chase }
  for favor in airborne {
    if spectator.judge(flights[favor], now) is some(spot) { return Chase { favor, spot } }
  }

  none
}

// Adds a piece of news for each of these favors that has now come down.
fn report(edit news: List<News>, basket: Basket, favors: [Int], now: F64) {
  for favor in favors {
    outcome: Outcome = match basket.fates[favor] {
      :caught(person) if news.any(item => item.outcome == :pleased(person)) => :repeat(person)
      :caught(person) => :pleased(person)
      :dropped => :dropped
      :in_air | :in_basket => continue
    }

    news.push(News { favor, outcome, at: now })
  }
}
