// What the page says about a ride while it's going on.
import ./favors
import ./flight { Flight, Throw }
import ./parade { News, Parade }
import ./planner { Cue }
import ./street { Street }
import ./vector { Vector }

// A greedy person guards any child who is this close to them.
const guarding_distance = 2.5

// A dart that would land this far behind a child goes by at the height of their hands.
const just_past = 0.6

pub fn describe(parade: Parade, news: News) -> Text {
  favor = favors.name(news.favor)
  match news.outcome {
    :pleased(person) if parade.flights[news.favor].has_landed(news.at) =>
      "{parade.crowd[person].name} scooped up the {favor}!"
    :pleased(person) => "{parade.crowd[person].name} caught the {favor}!"
    :repeat(person) =>
      "{parade.crowd[person].name} took the {favor} too. No point, but both hands are now full."
    :dropped => "The {favor} fell to the ground."
  }
}

// What the seamstress says of a throw that she's showing.
pub fn announce(parade: Parade, cue: Cue) -> Text {
  arc = cue.throw.arc.name
  match cue.purpose {
    :gift(person) => "A {arc} for {parade.crowd[person].name}."
    :decoy(guard, ward) =>
      "A {arc} to draw {parade.crowd[guard].name} away from {parade.crowd[ward].name}."
  }
}

// What the float will add to a throw that's made now.
pub fn motion(street: Street, now: F64) -> Text {
  lift = street.hand_velocity_at(now).z
  turn = street.float_at(now + 0.01).heading - street.float_at(now).heading
  var words = "The float is doing {street.speed.to_fixed(1)} m/s"
  if turn > 0.0 { words += " round a right bend" }
  if turn < 0.0 { words += " round a left bend" }
  if lift > 0.2 { words += ", and rising on a bump, so throws go long" }
  if lift < -0.2 { words += ", and dropping off a bump, so throws fall short" }
  words + "."
}

// A tip for someone who is setting this throw, if it would come down near a child who is guarded.
pub fn advice(parade: Parade, plan: Throw) -> Text? {
  person = try child_near(parade, Flight(parade.street, parade.now(), plan).landing())
  child = parade.crowd[person]
  guards = guards_of(parade, person)
  if guards.is_empty() { return none }

  // Of two guards, the one to name is whoever would take a dart, or else one who has been lured.
  catcher = dart_catcher(parade, child.position)
  guard = parade.crowd[try guards.min_by(it => (catcher != it, parade.crowd[it].chase is none))]
  if guard.chase is none {
    return "{guard.name} will grab what's meant for {child.name}. Lob a decoy a few steps to one side first."
  }

  if catcher != person {
    return "{guard.name} is after a favor, but a dart wouldn't get to {child.name} just now."
  }

  "{guard.name} has gone for the decoy. Now dart one just past {child.name}'s feet!"
}

// The nearest child who has no favor, if there's one within a few steps.
fn child_near(parade: Parade, point: Vector) -> Int? {
  parade.children()
    .filter(child => not parade.basket.is_pleased(child))
    .filter(child => parade.crowd[child].home.distance_to(point) <= 3.0)
    .min_by(child => parade.crowd[child].home.distance_to(point))
}

fn guards_of(parade: Parade, child: Int) -> List<Int> {
  parade.everyone().filter(person => {
    spectator = parade.crowd[person]
    is_near = spectator.home.distance_to(parade.crowd[child].home) < guarding_distance
    is_near and spectator.build.is_greedy() and parade.basket.has_free_hand(person)
  })
}

// Who would get a dart that's thrown just past these feet. It's tried on a copy of the parade.
fn dart_catcher(take parade: Parade, feet: Vector) -> Int? {
  outward = feet - parade.street.hand_at(parade.now()).on_ground()
  dart = Throw.landing_on(feet + outward.with_length(just_past), parade.street, parade.now(), :dart)
  favor = parade.basket.thrown
  if not parade.throw(dart) { return none }
  while parade.basket.fates[favor] == :in_air { parade.tick() }
  if parade.basket.fates[favor] is :caught(person) { person } else { none }
}
