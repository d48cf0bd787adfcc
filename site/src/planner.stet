// Works out the throws with which the seamstress pleases a whole street. She tries each one on a
// copy of the parade, and keeps the first that does what she means it to.
import ./camera { Camera }
import ./flight { Arc, Throw, longest_throw }
import ./guarding
import ./parade { Parade, ticks_a_second }
import ./routes { Place, Route }
import ./throws

// She throws only on the beat, so her throws are at least a quarter second apart.
const beat = ticks_a_second / 4

// She tries for someone from when they're this far ahead of the float until they're this far
// behind.
const lead = 6.0
const lag = 5.0

// How far past someone's feet she tries to land their favor, in meters.
const distances_past = [0.9, 0.3]

// A decoy lands this many meters along the street from a top hat, which is as far as any will run.
const decoy_aside = 2.2

// It lands this share of the way from the middle of the road to their place. That's a little in
// front of them, and so further from those behind.
const decoy_depth = 0.9

// A decoy has done its work once the top hat has gone this much further from their ward.
const least_lure = 0.5

pub type Purpose = gift(person: Int) | decoy(guard: Int, ward: Int)

// A decoy is also the top hat's own favor, so that she needs no spare ones.
fn Purpose.catcher(self) -> Int {
  match self {
    :gift(person) => person
    :decoy(guard, _) => guard
  }
}

pub data Cue { tick: Int, throw: Throw, purpose: Purpose }

// The throws so far, by their favors' numbers, and the parade at the next beat that's free.
type Draft { parade: Parade, cues: List<Cue> = [] }

// The tests run this on every street, so it's known not to panic.
pub fn plan(route: Route) -> List<Cue> {
  places = route.places()
  var draft = Draft { parade: route.parade() }
  for person, place in places {
    if draft.has_served(person) { continue }
    while draft.along() < place.along - lead { draft.wait() }
    if not draft.serve_by_decoy(places, person) and not draft.serve(place, person) {
      panic("no throw pleases {place.name} on {route.title()}")
    }
  }

  draft.cues
}

fn Draft.along(self) -> F64 { @parade.now() * @parade.street.speed }

fn Draft.has_served(self, person: Int) -> Bool { @cues.any(cue => cue.purpose.catcher() == person) }

fn Draft.wait(edit self) {
  for _ in 0..beat { @parade.tick() }
}

fn Draft.serve(edit self, place: Place, person: Int) -> Bool {
  while @along() < place.along + lag {
    if @give(person, [Arc.toss, :dart, :lob]) { return true }
    @wait()
  }

  false
}

// A top hat and those behind them, none of whom has been served.
data Huddle { guard: Int, wards: List<Int> }

// The first that this person is part of.
fn Draft.huddle_of(self, places: [Place], person: Int) -> Huddle? {
  waiting = @parade.everyone().filter(other => not @has_served(other))
  for guard in waiting {
    wards = waiting.filter(ward => guarding.calls_for_decoy(@parade.crowd, places, guard, ward))
    if wards.has(person) or (guard == person and not wards.is_empty()) {
      return Huddle { guard, wards }
    }
  }

  none
}

// Serves this person's whole huddle. If they aren't in one, or no decoy works, nothing changes.
fn Draft.serve_by_decoy(edit self, places: [Place], person: Int) -> Bool {
  huddle = @huddle_of(places, person) else return false
  var draft = copy self
  while draft.along() < places[huddle.guard].along + lag {
    for arc in [Arc.lob, :toss] {
      for aside in [decoy_aside, -decoy_aside] {
        served = draft.after_decoy(places, huddle, arc, aside) else continue
        self = served
        return true
      }
    }

    draft.wait()
  }

  false
}

// The draft once the huddle has been served, if a decoy this far ahead of its guard would do that.
fn Draft.after_decoy(self, places: [Place], huddle: Huddle, arc: Arc, aside: F64) -> Draft? {
  hat = places[huddle.guard]

  // The decoy is named for someone on the guard's other side.
  named = try huddle.wards.first_where(ward => (places[ward].along - hat.along) * aside < 0.0)
  spot = @parade.street.pose_at(hat.along).offset(ahead: aside, right: hat.side * decoy_depth)
  var lured = self
  is_thrown = lured.try_throw(throws.landing_on(@parade, spot, arc), :decoy(huddle.guard, named))
  if is_thrown and lured.slip_past(huddle, named) { lured } else { none }
}

// Darts a favor to each of the wards while the decoy that was just thrown is in the air. She waits
// until it has drawn the guard away from `named`.
fn Draft.slip_past(edit self, huddle: Huddle, named: Int) -> Bool {
  decoy = @cues.size - 1
  while @parade.basket.fates[decoy] == :in_air {
    (hat, feet) = (@parade.crowd[huddle.guard], @parade.crowd[named].home)
    is_lured = hat.chase?.favor == some(decoy)
      and hat.position.distance_to(feet) >= hat.home.distance_to(feet) + least_lure
    next = huddle.wards.first_where(ward => not @has_served(ward)) else break
    if not (is_lured and @give(next, [Arc.dart])) { @wait() }
  }

  huddle.wards.all(ward => @has_served(ward))
}

fn Draft.give(edit self, person: Int, arcs: [Arc]) -> Bool {
  for arc in arcs {
    for meters in distances_past {
      if @try_throw(throws.landing_past(@parade, person, meters, arc), :gift(person)) {
        return true
      }
    }
  }

  false
}

// Makes the throw and goes on to the next beat, unless it wouldn't do, and then nothing changes.
fn Draft.try_throw(edit self, throw: Throw, purpose: Purpose) -> Bool {
  if throw.aim.length() > longest_throw or not is_in_view(@parade, throw, purpose) { return false }

  var thrown = Draft {
    parade: @parade,
    cues: @cues + [Cue { tick: @parade.ticks, throw, purpose }],
  }

  if not thrown.parade.throw(throw) or not thrown.comes_true() { return false }
  self = thrown
  @wait()
  true
}

// Whether a phone would show the pin, and those whom the caption names. On its side it can lose the
// near sidewalk on a bend, so then only the pin is asked for.
fn is_in_view(parade: Parade, throw: Throw, purpose: Purpose) -> Bool {
  pin = throws.pin_of(parade, throw)
  upright = Camera.following(parade.street, parade.now(), 360.0, 350.0)
  sideways = Camera.following(parade.street, parade.now(), 800.0, 230.0)
  named: List<Int> = match purpose {
    :gift(person) => [person]
    :decoy(guard, ward) => [guard, ward]
  }

  upright.sees(pin, -0.3)
    and sideways.sees(pin, -0.3)
    and named.all(person => upright.sees(parade.crowd[person].position, -0.5))
}

// A new throw can spoil one that's still in the air, so they're all looked at.
fn Draft.comes_true(self) -> Bool {
  throws.will_please(@parade, @cues.map(cue => cue.purpose.catcher()))
}
