// What the page says about a ride while it's going on.
import ./favors
import ./flight { Flight, Throw }
import ./guarding { guards_of }
import ./parade { News, Parade }
import ./planner { Cue }
import ./showing { Showing }
import ./street { Street }
import ./throws { taker_of }

// How far past a child's feet the caption's dart lands, in meters.
const just_past = 0.6

const seconds_of_news = 3.5

pub fn while_riding(parade: Parade) -> Text {
  if fresh_news(parade) is some(news) { return news }
  if parade.basket.is_empty() { return "The basket is empty. On to the crowd picture!" }
  if parade.basket.thrown == 0 {
    "When someone is near, press on the street to pause and aim."
  } else {
    ""
  }
}

// `kept` is a tip that has already been worked out for this moment of the parade. It changes no
// word, but saves playing the parade forward again if it's about the child who is aimed at.
pub fn while_aiming(parade: Parade, plan: Throw, kept: Tip? = none) -> Text {
  float = motion(parade.street, parade.now())
  if advise(parade, plan, kept) is some(advice) { return "{float} {advice}" }
  if parade.basket.thrown >= 2 { return float }
  "{float} Drag the blue pin, allow for the drift that the gold beads show, and press Throw."
}

pub fn while_watching(showing: Showing) -> Text {
  parade = showing.parade
  if showing.cue() is some(cue) { return announce(parade, cue) }
  thrown = showing.last_thrown() else return "The seamstress will stop to show you each throw."
  if news_since_last_throw(parade) is none { return announce(parade, thrown) }
  fresh_news(parade) else ""
}

// News from the same tick as a throw came before it.
fn news_since_last_throw(parade: Parade) -> News? {
  (news, flight) = (try parade.news.last(), try parade.flights.last())
  if news.at > flight.thrown_at { news } else { none }
}

fn fresh_news(parade: Parade) -> Text? {
  news = try news_since_last_throw(parade)
  if parade.now() - news.at < seconds_of_news { describe(parade, news) } else { none }
}

pub fn describe(parade: Parade, news: News) -> Text {
  favor = favors.name(news.favor)
  match news.outcome {
    :pleased(person) if parade.flights[news.favor].has_landed(news.at) =>
      "{parade.crowd[person].name} scooped up the {favor}!"
    :pleased(person) => "{parade.crowd[person].name} caught the {favor}!"
    :repeat(person) =>
      "{parade.crowd[person].name} took the {favor} too. No point, but both hands are now full."
    :dropped => "The {favor} fell to the ground."
  }
}

// What the seamstress says of a throw that she's showing.
pub fn announce(parade: Parade, cue: Cue) -> Text {
  arc = cue.throw.arc.name
  match cue.purpose {
    :gift(person) => "A {arc} for {parade.crowd[person].name}."
    :decoy(guard, ward) =>
      "A {arc} to draw {parade.crowd[guard].name} away from {parade.crowd[ward].name}."
  }
}

// What the float will add to a throw that's made now.
pub fn motion(street: Street, now: F64) -> Text {
  lift = street.hand_velocity_at(now).z
  turn = street.float_at(now + 0.01).heading - street.float_at(now).heading
  var words = "The float is doing {street.speed.to_fixed(1)} m/s"
  if turn > 0.0 { words += " round a right bend" }
  if turn < 0.0 { words += " round a left bend" }
  if lift > 0.2 { words += ", and rising on a bump, so throws go long" }
  if lift < -0.2 { words += ", and dropping off a bump, so throws fall short" }
  words + "."
}

fn advise(parade: Parade, plan: Throw, kept: Tip?) -> Text? {
  child = try child_aimed_at(parade, plan)
  tip = try (if kept?.child == some(child) { kept } else { tip_about(parade, child) })

  // Nobody is warned off a throw that the child would get.
  if tip.is_warning and taker_of(parade, plan) == child { none } else { tip.words }
}

// The nearest child who has no favor, if this throw would come down within a few steps of one.
pub fn child_aimed_at(parade: Parade, plan: Throw) -> Int? {
  point = Flight(parade.street, parade.now(), plan).landing()
  parade.children()
    .filter(child => not parade.basket.is_pleased(child))
    .filter(child => parade.crowd[child].home.distance_to(point) <= 3.0)
    .min_by(child => parade.crowd[child].home.distance_to(point))
}

// What there is to say about a guarded child who has no favor, wherever the pin is.
pub type Tip { child: Int, words: Text, is_warning: Bool = false }

pub fn tip_about(parade: Parade, child: Int) -> Tip? {
  name = parade.crowd[child].name
  guards = guards_of(parade, child)
  if guards.is_empty() { return none }
  if throws.is_about_to_get_one(parade, child) {
    return Tip { child, words: "A favor is already on its way to {name}." }
  }

  // Of two guards, the one to name is whoever would take a dart, or else one who has been lured.
  catcher = taker_of(parade, throws.landing_past(parade, child, just_past, :dart))
  guard = parade.crowd[try guards.min_by(it => (catcher != it, parade.crowd[it].chase is none))]
  if guard.chase is none {
    words =
      "{guard.name} will grab what's meant for {name}. Lob a decoy a few steps to one side first."
    return Tip { child, words, is_warning: true }
  }

  if catcher != child {
    words = "{guard.name} is after a favor, but a dart wouldn't get to {name} just now."
    return Tip { child, words, is_warning: true }
  }

  Tip { child, words: "{guard.name} has gone for the decoy. Now dart one just past {name}'s feet!" }
}
