// Works out the throws with which the seamstress pleases a whole street. She tries each one on a
// copy of the parade, and keeps the first that does what she means it to.
import ./camera { Camera }
import ./flight { Arc, Throw, longest_throw }
import ./guarding
import ./parade { Parade, ticks_a_second }
import ./routes { Place, Route }
import ./throws

// She throws only on the beat, so her throws are at least a quarter second apart.
const beat = ticks_a_second / 4

// She tries for someone from when they're this far ahead of the float until they're this far
// behind.
const lead = 6.0
const lag = 5.0

// How far past someone's feet she tries to land their favor, in meters.
const distances_past = [0.9, 0.3]

// A decoy has done its work once the top hat has gone this much further from their ward.
const least_lure = 0.5

pub type Purpose = gift(person: Int) | decoy(guard: Int, ward: Int)

// A decoy is also the top hat's own favor, so that she needs no spare ones.
fn Purpose.catcher(self) -> Int {
  match self {
    :gift(person) => person
    :decoy(guard, _) => guard
  }
}

pub data Cue { tick: Int, throw: Throw, purpose: Purpose }

// The throws so far, by their favors' numbers, and the parade at the next beat that's free.
type Draft { parade: Parade, cues: List<Cue> = [] }

// The tests run this on every street, so it's known not to panic.
pub fn plan(route: Route) -> List<Cue> {
  places = route.places()
  var draft = Draft { parade: route.parade() }
  for person, place in places {
    if draft.has_served(person) { continue }
    while draft.along() < place.along - lead { draft.wait() }
    if not draft.serve_by_decoy(places, person) and not draft.serve(place, person) {
      panic("no throw pleases {place.name} on {route.title()}")
    }
  }

  draft.cues
}

fn Draft.along(self) -> F64 { @parade.now() * @parade.street.speed }

fn Draft.has_served(self, person: Int) -> Bool { @cues.any(cue => cue.purpose.catcher() == person) }

fn Draft.wait(edit self) {
  for _ in 0..beat { @parade.tick() }
}

fn Draft.serve(edit self, place: Place, person: Int) -> Bool {
  while @along() < place.along + lag {
    if @give(person, [Arc.toss, :dart, :lob]) { return true }
    @wait()
  }

  false
}

// Serves a top hat and everyone behind them, if this person is one of those. Otherwise, or if no
// decoy works, nothing changes.
fn Draft.serve_by_decoy(edit self, places: [Place], person: Int) -> Bool {
  var draft = self
  waiting = draft.parade.everyone().filter(other => not draft.has_served(other))
  pairs = waiting.flat_map(guard => {
    waiting
      .filter(ward => guarding.calls_for_decoy(draft.parade.crowd, places, guard, ward))
      .map(ward => (guard, ward))
  })

  (guard, _) = pairs.first_where(pair => pair.0 == person or pair.1 == person) else return false
  wards = pairs.filter(pair => pair.0 == guard).map(pair => pair.1)
  place = places[guard]
  while draft.along() < place.along + lag {
    for (arc, aside) in [(Arc.lob, 2.2), (:lob, -2.2), (:toss, 2.2), (:toss, -2.2)] {
      // The decoy is named for someone on the guard's other side.
      ward = wards.first_where(it => (places[it].along - place.along) * aside < 0.0) else continue
      spot = draft.parade.street.pose_at(place.along).offset(ahead: aside, right: place.side * 0.9)
      decoy = throws.landing_on(draft.parade, spot, arc)
      var lured = draft
      if lured.try_throw(decoy, :decoy(guard, ward)) and lured.slip_past(guard, ward, wards) {
        self = lured
        return true
      }
    }

    draft.wait()
  }

  false
}

// Darts a favor to each of `wards` while the decoy that was just thrown is in the air. She waits
// until it has drawn the guard away from `named`.
fn Draft.slip_past(edit self, guard: Int, named: Int, wards: [Int]) -> Bool {
  decoy = @cues.size - 1
  while @parade.basket.fates[decoy] == :in_air {
    (hat, feet) = (@parade.crowd[guard], @parade.crowd[named].home)
    is_lured = hat.chase?.favor == some(decoy)
      and hat.position.distance_to(feet) >= hat.home.distance_to(feet) + least_lure
    next = wards.first_where(ward => not @has_served(ward)) else break
    if not (is_lured and @give(next, [Arc.dart])) { @wait() }
  }

  wards.all(ward => @has_served(ward))
}

fn Draft.give(edit self, person: Int, arcs: [Arc]) -> Bool {
  for arc in arcs {
    for meters in distances_past {
      if @try_throw(throws.landing_past(@parade, person, meters, arc), :gift(person)) {
        return true
      }
    }
  }

  false
}

// Makes the throw and goes on to the next beat, unless it wouldn't do, and then nothing changes.
fn Draft.try_throw(edit self, throw: Throw, purpose: Purpose) -> Bool {
  if throw.aim.length() > longest_throw or not is_in_view(@parade, throw, purpose) { return false }

  var thrown = Draft {
    parade: @parade,
    cues: @cues + [Cue { tick: @parade.ticks, throw, purpose }],
  }

  if not thrown.parade.throw(throw) or not comes_true(thrown.parade, thrown.cues) { return false }
  self = thrown
  @wait()
  true
}

// Whether a phone would show the pin, and those whom the caption names. On its side it can lose the
// near sidewalk on a bend, so then only the pin is asked for.
fn is_in_view(parade: Parade, throw: Throw, purpose: Purpose) -> Bool {
  pin = throws.pin_of(parade, throw)
  upright = Camera.following(parade.street, parade.now(), 360.0, 350.0)
  sideways = Camera.following(parade.street, parade.now(), 800.0, 230.0)
  named: List<Int> = match purpose {
    :gift(person) => [person]
    :decoy(guard, ward) => [guard, ward]
  }

  upright.sees(pin, -0.3)
    and sideways.sees(pin, -0.3)
    and named.all(person => upright.sees(parade.crowd[person].position, -0.5))
}

// Whether every favor goes to the person it's meant for, if she throws no more. A new throw can
// spoil one that's still in the air, so they're all looked at.
fn comes_true(parade: Parade, cues: [Cue]) -> Bool {
  throws.foresee(parade, news => news.outcome != :pleased(cues[news.favor].purpose.catcher()))
    is none
}
