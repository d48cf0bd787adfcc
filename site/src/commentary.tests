import random
import ./flight { Arc }
import ./helpers { all_routes, grand_parade, number_of, parade_at, thimble_lane }
import ./routes { Route }
import ./spectator { Build }
import ./street { Stretch }
import ./vector { Vector }

test "the float's motion is described on a straight, a bend and both sides of a bump" {
  street = Street {
    stretches: [
      Stretch { length: 10.0 },
      Stretch { length: 10.0, degrees: -30.0 },
      Stretch { length: 10.0, degrees: 30.0 },
    ],
    bumps: [6.0, 24.0],
    speed: 2.0,
  }

  expect motion(street, 1.0) == "The float is doing 2.0 m/s."
  expect motion(street, 2.7)
    == "The float is doing 2.0 m/s, and rising on a bump, so throws go long."
  expect motion(street, 7.0) == "The float is doing 2.0 m/s round a left bend."
  expect motion(street, 12.3)
    == "The float is doing 2.0 m/s round a right bend, and dropping off a bump, so throws fall short."
}

// What the caption says after the float's motion, unless that's only how to aim.
fn advice(parade: Parade, plan: Throw, kept: Tip? = none) -> Text? {
  caption = while_aiming(parade, plan, kept: kept)
  rest = caption.strip_prefix(motion(parade.street, parade.now())) else panic("no motion")
  words = try rest.strip_prefix(" ")
  if words.starts_with("Drag the blue pin") { none } else { Text(words) }
}

test "there's no talk of decoys for a child who stands alone" {
  parade = parade_at(thimble_lane, 7.0)
  expect advice(parade, toss_at(parade, "Pip")) is none
}

// A ride with no throws yet, when the float is nearly level with this person.
fn approaching(route: Route, name: Str) -> Parade {
  var parade = route.parade()
  place = route.places()[number_of(parade, name)]
  while parade.now() * parade.street.speed < place.along - 1.5 { parade.tick() }
  parade
}

fn throw_past(parade: Parade, name: Str, beyond: F64, arc: Arc) -> Throw {
  feet = parade.crowd[number_of(parade, name)].position
  outward = feet - parade.street.hand_at(parade.now()).on_ground()
  Throw.landing_on(feet + outward.with_length(beyond), parade.street, parade.now(), arc)
}

test "a throw at Bean gets advice about Bean, though Otter is near too" {
  parade = approaching(:named(:bobbin_bend), "Bean")
  expect advice(parade, throw_past(parade, "Bean", 0.0, :toss))
    == "Tall Quinn will grab what's meant for Bean. Lob a decoy a few steps to one side first."
}

// The name of whoever ends up with this throw.
fn catcher_of(take parade: Parade, throw: Throw) -> Text? {
  favor = parade.basket.thrown
  expect parade.throw(throw)
  while parade.basket.fates[favor] == :in_air { parade.tick() }
  if parade.basket.fates[favor] is :caught(person) { parade.crowd[person].name } else { none }
}

fn names_of(route: Route, build: Build) -> List<Text> {
  route.places().filter(place => place.build == build).map(place => place.name)
}

test "a toss that a top hat would take gets a warning, about the child it's meant for" {
  route = each(all_routes)
  children = names_of(route, :child)
  top_hats = names_of(route, :tall) + names_of(route, :stilts)
  for child in children {
    parade = approaching(route, child)
    for beyond in [0.0, 0.3, 0.6] {
      toss = throw_past(parade, child, beyond, :toss)
      words = advice(parade, toss) else ""
      expect children.all(other => other == child or not words.contains("for {other}."))
      if catcher_of(parade, toss) is some(catcher) and top_hats.has(catcher) {
        expect words.contains("will grab what's meant for {child}.")
      }
    }
  }
}

test "a top hat who is after the child's own favor hasn't gone for a decoy" {
  var parade = approaching(thimble_lane, "Wren")
  expect parade.throw(throw_past(parade, "Wren", 0.4, :toss))
  for _ in 0..40 { parade.tick() }

  dart = throw_past(parade, "Wren", 0.6, :dart)
  expect catcher_of(parade, dart) == "Lofty Sam"
  expect advice(parade, dart)
    == "Lofty Sam is after a favor, but a dart wouldn't get to Wren just now."
}

test "of Finch's two top hats, the warning names the one who is now in the way" {
  var parade = approaching(grand_parade, "Finch")
  aside = parade.street.pose_at(45.5).offset(right: 4.5)
  expect parade.throw(Throw.landing_on(aside, parade.street, parade.now(), :lob))
  for _ in 0..160 { parade.tick() }

  dart = throw_past(parade, "Finch", 0.6, :dart)
  expect catcher_of(parade, dart) == "Maypole Max"
  expect advice(parade, dart)
    == "Maypole Max will grab what's meant for Finch. Lob a decoy a few steps to one side first."
}

// A toss that would land at this person's place.
fn toss_at(parade: Parade, name: Str) -> Throw {
  Throw.landing_on(parade.crowd[number_of(parade, name)].home, parade.street, parade.now(), :toss)
}

test "there's a warning about Giant Noor, who is too far from Ash for the table to count" {
  var parade = parade_at(:numbered(319), 11.0)
  (noor, ash) = (number_of(parade, "Giant Noor"), number_of(parade, "Ash"))
  expect parade.crowd[noor].home.distance_to(parade.crowd[ash].home).is_near(2.12, 0.005)
  toss = toss_at(parade, "Ash")
  expect advice(parade, toss)
    == "Giant Noor will grab what's meant for Ash. Lob a decoy a few steps to one side first."
  expect parade.throw(toss)
  while parade.news.is_empty() { parade.tick() }
  expect describe(parade, parade.news[0]) == "Giant Noor caught the red heart!"
}

test "there's no warning about a deck chair, though the seamstress uses a decoy for one" {
  parade = parade_at(grand_parade, 19.0)
  toss = toss_at(parade, "Old Frankie")
  expect advice(parade, toss) is none and catcher_of(parade, toss) == "Skyward Shay"

  var showing = Showing(grand_parade)
  while showing.parade.now() < 19.0 { showing.tick() }
  expect while_watching(showing) == "A lob to draw Skyward Shay away from Old Frankie."
}

type Aside = Int where -25 <= it <= 25

test "whatever the decoy, the player is told to dart one only if the child would get it" (
  route: Route,
  pick: u8,
  decimeters: Aside,
  ticks: u8,
) {
  places = route.places()
  guarded = places.filter(child => {
    child.build == :child
      and places.any(other => other.build.is_greedy() and (other.along - child.along).abs() < 1.5)
  })

  child = guarded[Int(pick) % guarded.size]
  var parade = approaching(route, child.name)
  aside =
    parade.street.pose_at(child.along + F64(decimeters) / 10.0).offset(right: child.side * 0.9)
  expect parade.throw(Throw.landing_on(aside, parade.street, parade.now(), :lob))
  for _ in 0..ticks { parade.tick() }

  dart = throw_past(parade, child.name, 0.6, :dart)
  if (advice(parade, dart) else "").contains("Now dart one just past {child.name}'s feet") {
    expect catcher_of(parade, dart) == child.name
  }
}

test "a favor that Wren will scoop up gets no warning, and is then on its way" {
  var parade = parade_at(thimble_lane, 17.0)
  dart = throw_past(parade, "Wren", -0.3, :dart)
  expect advice(parade, dart) is none
  expect parade.throw(dart)
  expect advice(parade, dart) == "A favor is already on its way to Wren."
  while parade.news.is_empty() { parade.tick() }
  expect describe(parade, parade.news[0]) == "Wren scooped up the red heart!"
}

type Kind = silent | on_its_way | dart_now | warning

fn kind_of(child: Str, words: Text?) -> Kind {
  said = words else return :silent
  if said == "A favor is already on its way to {child}." { return :on_its_way }
  if said.ends_with("Now dart one just past {child}'s feet!") { return :dart_now }
  expect said.contains(" will grab what's meant for {child}. ")
    or said.ends_with(" a dart wouldn't get to {child} just now.")
  :warning
}

// What the player should be told, going by what really happens next.
fn right_kind(parade: Parade, child: Int, plan: Throw) -> Kind {
  name = parade.crowd[child].name
  guards = guards_of(parade, child)
  if guards.is_empty() { return :silent }

  var left_alone = parade
  for _ in 0..4 * 120 { left_alone.tick() }
  expect not left_alone.basket.fates.has(:in_air)
  if left_alone.basket.is_pleased(child) { return :on_its_way }

  is_lured = guards.any(guard => parade.crowd[guard].chase is not none)
  if is_lured and catcher_of(parade, throw_past(parade, name, 0.6, :dart)) == name {
    return :dart_now
  }

  if catcher_of(parade, plan) == name { :silent } else { :warning }
}

// Half of these land within a step of the child, and the rest as far off as a decoy.
fn draw_throw(edit rng: random.Rng, parade: Parade, child: Int) -> Throw {
  spread = if rng.below(2) == 0 { 1.6 } else { 5.0 }
  offset = Vector { x: rng.float() - 0.5, y: rng.float() - 0.5 } * spread
  spot = parade.crowd[child].home + offset
  Throw.landing_on(spot, parade.street, parade.now(), Arc.all[rng.below(3)])
}

test "whatever is in the air and however the throw is set, the advice fits what would happen" {
  set_time_limit(3m)
  var rng = random.new(1), seen = Map<Kind, Int>()
  for _ in 0..1500 {
    route = all_routes[rng.below(if rng.below(4) == 0 { 4 } else { all_routes.size })]
    start = route.parade()
    guarded = start.children().filter(child => not guards_of(start, child).is_empty())
    target = guarded[rng.below(guarded.size)]
    var parade = approaching(route, start.crowd[target].name)
    for _ in 0..rng.below(4) {
      _ = parade.throw(draw_throw(edit rng, parade, target))
      for _ in 0..rng.below(90) { parade.tick() }
    }

    if not parade.can_throw() { continue }
    plan = draw_throw(edit rng, parade, target)
    child = child_aimed_at(parade, plan) else continue

    // The page keeps a tip while the pin is dragged, and this drag began at the target.
    words = advice(parade, plan, kept: tip_about(parade, target))
    kind = kind_of(parade.crowd[child].name, words)
    expect kind == right_kind(parade, child, plan)
    seen.get_or_insert(kind, 0) += 1
  }

  expect Kind.all.all(kind => (seen.get(kind) else 0) >= 20)
}

// The caption for a ride's only throw, which would land midway between these people's places.
fn caption_after(route: Route, seconds: F64, arc: Arc, names: [Str]) -> Text {
  var parade = parade_at(route, seconds)
  var spot = Vector {}
  for name in names {
    spot += parade.crowd[number_of(parade, name)].home / F64(names.size)
  }

  expect parade.throw(Throw.landing_on(spot, parade.street, parade.now(), arc))
  while not parade.is_over() { parade.tick() }
  expect parade.news.size == 1
  describe(parade, parade.news[0])
}

test "Robin scoops up a dart after stepping over it, and catches a toss" {
  expect caption_after(thimble_lane, 3.0, :dart, ["Robin"]) == "Robin scooped up the red heart!"
  expect caption_after(thimble_lane, 3.0, :toss, ["Robin"]) == "Robin caught the red heart!"
}

test "Lofty Sam runs too far forward to scoop up a dart, and still takes Wren's toss" {
  expect caption_after(thimble_lane, 14.0, :dart, ["Lofty Sam"])
    == "The red heart fell to the ground."
  expect caption_after(thimble_lane, 14.0, :toss, ["Wren"]) == "Lofty Sam caught the red heart!"
}

test "Stilts Rio scoops up a dart, unless it lands nearer to Moss" {
  expect caption_after(grand_parade, 6.0, :dart, ["Stilts Rio"])
    == "Stilts Rio scooped up the red heart!"
  expect caption_after(grand_parade, 8.0, :dart, ["Stilts Rio", "Moss"])
    == "Moss scooped up the red heart!"
}

test "a shown throw is announced with its arc, and with who it's for" {
  parade = thimble_lane.parade()
  toss = Cue { tick: 0, throw: Throw { aim: Vector {}, arc: :toss }, purpose: :gift(0) }
  expect announce(parade, toss) == "A toss for Robin."
  lob = Cue { tick: 0, throw: Throw { aim: Vector {}, arc: :lob }, purpose: :decoy(4, 5) }
  expect announce(parade, lob) == "A lob to draw Lofty Sam away from Wren."
}

// The latest of the news that has come since the last throw, for its 3.5 seconds. `old_news` is how
// many pieces there were at that throw.
fn news_since(parade: Parade, old_news: Int) -> Text? {
  news = try parade.news[old_news..].last()
  if parade.now() - news.at < 3.5 { describe(parade, news) } else { none }
}

// Each of `waits` is the time after a throw, in pairs of ticks. With none, the next throw comes on
// the very tick of the next news.
test "in any ride of mine, the caption has only the news that came after my last throw" (
  route: Route,
  waits: List<u8?>,
  seed: u8,
) {
  var parade = route.parade(), rng = random.new(seed)
  for wait in waits {
    person = parade.nearest_hopeful() else break
    if not parade.throw(draw_throw(edit rng, parade, person)) { break }
    (old_news, start) = (parade.news.size, parade.ticks)
    otherwise = if parade.basket.is_empty() {
      "The basket is empty. On to the crowd picture!"
    } else {
      ""
    }

    loop {
      expect while_riding(parade) == (news_since(parade, old_news) else otherwise)
      is_time = match wait {
        some(pairs) => parade.ticks == start + 2 * Int(pairs)
        none => parade.news.size > old_news
      }

      if is_time { break }
      parade.tick()
    }
  }
}

test "in any shown ride, the caption says what her last throw is for, until there's newer news" (
  route: Route,
) {
  var showing = Showing(route), old_news = 0
  var purpose = "The seamstress will stop to show you each throw."
  while not showing.parade.is_over() {
    if showing.cue() is some(cue) {
      (purpose, old_news) = (announce(showing.parade, cue), showing.parade.news.size)
    }

    if showing.parade.news.size == old_news {
      expect while_watching(showing) == purpose
    } else {
      expect while_watching(showing) == (news_since(showing.parade, old_news) else "")
    }

    showing.tick()
  }
}
