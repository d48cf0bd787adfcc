// What the page says about a ride while it's going on.
import ./favors
import ./flight { Flight, Throw }
import ./parade { News, Parade }
import ./street { Street }
import ./vector { Vector }

// A greedy person guards any child who is this close to them.
const guarding_distance = 2.0

pub fn describe(parade: Parade, news: News) -> Text {
  favor = favors.name(news.favor)
  match news.outcome {
    :pleased(person) => "{parade.crowd[person].name} caught the {favor}!"
    :repeat(person) =>
      "{parade.crowd[person].name} took the {favor} too. No point, but both hands are now full."
    :dropped => "The {favor} fell to the ground."
  }
}

// What the float will add to a throw that's made now.
pub fn motion(street: Street, now: F64) -> Text {
  lift = street.hand_velocity_at(now).z
  turn = street.float_at(now + 0.01).heading - street.float_at(now).heading
  var words = "The float is doing {street.speed.to_fixed(1)} m/s"
  if turn > 0.0 { words += " round a right bend" }
  if turn < 0.0 { words += " round a left bend" }
  if lift > 0.2 { words += ", and rising on a bump, so throws go long" }
  if lift < -0.2 { words += ", and dropping off a bump, so throws fall short" }
  words + "."
}

// A tip for someone who is setting this throw, if it would come down near a child who is guarded.
pub fn advice(parade: Parade, plan: Throw) -> Text? {
  person = try child_near(parade, Flight(parade.street, parade.now(), plan).landing())
  child = parade.crowd[person]
  guard = parade.crowd[try guard_of(parade, person)]
  if guard.chase is none {
    return "{guard.name} will grab what's meant for {child.name}. Lob a decoy a few steps to one side first."
  }

  "{guard.name} has gone for the decoy. Now dart one just past {child.name}'s feet!"
}

// The nearest child who has no favor, if there's one within a few steps.
fn child_near(parade: Parade, point: Vector) -> Int? {
  parade.children()
    .filter(child => not parade.basket.is_pleased(child))
    .filter(child => parade.crowd[child].home.distance_to(point) <= 3.0)
    .min_by(child => parade.crowd[child].home.distance_to(point))
}

fn guard_of(parade: Parade, child: Int) -> Int? {
  for person, spectator in parade.crowd {
    is_near = spectator.home.distance_to(parade.crowd[child].home) < guarding_distance
    if is_near and spectator.build.is_greedy() and parade.basket.has_free_hand(person) {
      return person
    }
  }

  none
}
