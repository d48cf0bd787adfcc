// The crowd on a numbered street, which is put together from parties of people who came together.
import random { Rng }
import ./camera { tilt }
import ./guarding { counts_for_table }
import ./numbered { Level, roll }
import ./routes { Place }
import ./spectator { Build, Spectator }
import ./street { Street }

type Party =
  | hat_and_child
  | hat_and_twins
  | hat_and_family
  | hat_and_chair
  | stilts_and_child
  | lone_hat
  | lone_stilts
  | lone_grown_up
  | lone_child
  | lone_chair
  | friends
  | parent_and_child
  | family
  | playmates
  | school_outing
  | two_chairs
  | chair_and_child

// Each member's distance along the street from the first, and from its middle, in decimeters.
table members(party: Party) -> List<(Build, Int, Int)> {
  :hat_and_child    => [(:tall, 0, 39), (:child, 10, 51)]
  :hat_and_twins    => [(:child, 0, 51), (:tall, 11, 39), (:child, 22, 51)]
  :hat_and_family   => [(:tall, 0, 39), (:child, 10, 51), (:grown, 34, 42)]
  :hat_and_chair    => [(:seated, 0, 50), (:tall, 16, 39), (:child, 26, 51)]
  :stilts_and_child => [(:stilts, 0, 40), (:child, 10, 51)]
  :lone_hat         => [(:tall, 0, 41)]
  :lone_stilts      => [(:stilts, 0, 41)]
  :lone_grown_up    => [(:grown, 0, 42)]
  :lone_child       => [(:child, 0, 47)]
  :lone_chair       => [(:seated, 0, 45)]
  :friends          => [(:grown, 0, 41), (:grown, 17, 43)]
  :parent_and_child => [(:grown, 0, 40), (:child, 11, 50)]
  :family           => [(:grown, 0, 42), (:child, 18, 44), (:grown, 36, 42)]
  :playmates        => [(:child, 0, 42), (:child, 15, 46)]
  :school_outing    => [(:grown, 0, 42), (:child, 19, 43), (:child, 36, 43), (:child, 53, 43)]
  :two_chairs       => [(:seated, 0, 45), (:seated, 18, 45)]
  :chair_and_child  => [(:seated, 0, 45), (:child, 18, 42)]
}

const with_guards: List<Party> = [
  :hat_and_child, :hat_and_child, :hat_and_twins, :hat_and_family, :hat_and_chair,
]

const with_chairs: List<Party> = [:lone_chair, :two_chairs, :chair_and_child]
const on_stilts: List<Party> = [:lone_stilts, :stilts_and_child]
const loners: List<Party> = [:lone_grown_up, :lone_child, :lone_chair]

const onlookers: List<Party> = [
  :lone_hat, :lone_grown_up, :lone_child, :friends, :parent_and_child, :family, :playmates,
  :school_outing, :two_chairs, :chair_and_child,
]

fn Party.count(self, build: Build) -> Int { members(self).count(member => member.0 == build) }
fn Party.width(self) -> Int { members(self).map(member => member.1).max() else 0 }
fn head_count(parties: [Party]) -> Int { parties.sum(party => members(party).size) }

fn pick<T: Copy>(edit rng: Rng, choices: [T]) -> T { choices[rng.below(choices.size)] }

// Everyone on the street, in the order that the float passes them. A crowd that doesn't fit is
// drawn again.
pub fn gather(edit rng: Rng, street: Street, level: Level, size: Size) -> List<Place> {
  loop {
    parties = invite(edit rng, level, size)
    if head_count(parties) != size { continue }
    places = line_up(edit rng, parties, street) else continue
    if stands_well(places, street, level) { return with_names(edit rng, places) }
  }
}

// After those that its level calls for, a street has a few favorite kinds of party.
fn invite(edit rng: Rng, level: Level, size: Size) -> List<Party> {
  var parties: List<Party> = [pick(edit rng, with_chairs)]
  guarded = level.guarded + rng.below(3)
  while parties[1..].sum(party => party.count(:child)) < guarded {
    parties.push(pick(edit rng, with_guards))
  }

  if level != :gentle {
    for _ in 0..level.stilts + rng.below(3) { parties.push(pick(edit rng, on_stilts)) }
  }

  favorites = rng.sample(onlookers, 4)
  while head_count(parties) < size {
    party = pick(edit rng, favorites)
    has_room = head_count(parties) + members(party).size <= size
    parties.push(if has_room { party } else { pick(edit rng, loners) })
  }

  rng.shuffle(edit parties)
  parties
}

// In decimeters: the bare street at each end, and the least gaps between one party and the next,
// on the same sidewalk and across the road.
const lead_in = 90
const run_out = 70
const gap_beside = 50
const gap_across = 10

// Gives everyone a place, but no name yet. There's none if the street is too short for them.
fn line_up(edit rng: Rng, parties: [Party], street: Street) -> List<Place>? {
  // On some streets the parties mostly take turns between the sidewalks, and on others they line
  // one for a while.
  crossing = roll(edit rng, 4, 9)
  var starts = List<(Int, Bool)>(), is_near = rng.below(2) == 0, ends = [-gap_beside, -gap_beside]
  for party in parties {
    if rng.below(10) < crossing { is_near = not is_near }
    (beside, across) = if is_near { (0, 1) } else { (1, 0) }
    start = max(ends[beside] + gap_beside, ends[across] + gap_across)
    ends[beside] = start + party.width()
    starts.push((start, is_near))
  }

  spare = (street.length() * 10.0).to_int_clamped() - lead_in - run_out - max(ends[0], ends[1])
  near_count = starts.count(start => start.1)
  if spare < 0 or near_count < 2 or parties.size - near_count < 2 { return none }

  // The room that's left is shared out evenly, or else goes into a few long gaps between bunches.
  unevenness = rng.below(5)
  shares = List.filled_by(parties.size, i => {
    if i == 0 { 0 } else { roll(edit rng, 1, 6).pow(unevenness) }
  })

  var places = List<Place>()
  for i, party in parties {
    start = lead_in + starts[i].0 + spare * shares[..=i].sum() / shares.sum()
    places.append(stand(edit rng, party, start, starts[i].1))
  }

  places.sorted_by(place => place.along)
}

// A party may be the other way round, and nobody is quite on their mark.
fn stand(edit rng: Rng, party: Party, start: Int, is_near: Bool) -> List<Place> {
  is_mirrored = rng.below(2) == 0
  var places = List<Place>()
  for (build, offset, depth) in members(party) {
    along =
      start + (if is_mirrored { party.width() - offset } else { offset }) + roll(edit rng, -1, 1)
    side = (depth + roll(edit rng, -1, 1)) * (if is_near { 1 } else { -1 })
    places.push(Place { name: "", build, along: F64(along) / 10.0, side: F64(side) / 10.0 })
  }

  places
}

// A bend squeezes a party or stretches it, and can turn it so that one is straight behind another.
fn stands_well(places: [Place], street: Street, level: Level) -> Bool {
  crowd = places.map(place => place.spectator(street))
  guarded = crowd.count(child => crowd.any(hat => counts_for_table(hat, child)))

  // A top hat who is passed first gets a favor first, and that can be a decoy by accident. So that
  // aim alone won't do, some children come before theirs.
  early = crowd.count(
    child => crowd.any(hat => counts_for_table(hat, child) and child.home.x < hat.home.x)
  )
  guarded >= level.guarded
    and early >= 2
    and crowd.all(one => crowd.all(other => one.home == other.home or not is_in_way(other, one)))
}

fn is_in_way(front: Spectator, behind: Spectator) -> Bool {
  gap = front.home - behind.home
  is_covered = gap.y > 0.0 and front.build.height() - gap.y * tilt > behind.build.shoulder
  gap.length() < 1.05 or (is_covered and gap.x.abs() < 0.8)
}

// None is longer than those on the named streets, for which the caption's strip was sized.
const children: List<Text> = [
  "Ace", "Acorn", "Ash", "Bean", "Bee", "Berry", "Briar", "Bud", "Button", "Chip", "Clover",
  "Coco", "Dot", "Fern", "Fig", "Finch", "Flick", "Gigi", "Ivy", "Jet", "Juno", "Kit", "Koko",
  "Lark", "Lumi", "Midge", "Minnow", "Moss", "Ned", "Nico", "Olly", "Otter", "Peanut",
  "Pepper", "Pickle", "Pip", "Plum", "Poppet", "Posy", "Scout", "Sol", "Sprout", "Sunny", "Tam",
  "Teddy", "Tibby", "Wren", "Zed", "Ziggy", "Zuzu",
]

const grown_ups: List<Text> = [
  "Alex", "Amal", "Ari", "Blair", "Cam", "Casey", "Chris", "Dara", "Devi", "Drew", "Eden", "Eli",
  "Fen", "Gale", "Hal", "Imani", "Indy", "Jess", "Jude", "Jules", "Kai", "Kerry", "Kim",
  "Lee", "Lou", "Marlo", "Max", "Mika", "Noor", "Nuri", "Ola", "Pat", "Quinn", "Remy", "Ren", "Rio",
  "Robin", "Sam", "Sasha", "Shay", "Sky", "Toni", "Uma", "Val", "Wyn", "Yuki", "Zan",
]

const titles: List<Text> = ["Big", "Giant", "High", "Lanky", "Lofty", "Long", "Mayor", "Tall"]

fn with_names(edit rng: Rng, places: [Place]) -> List<Place> {
  var young = rng.sample(children, children.size), grown = rng.sample(grown_ups, grown_ups.size)
  var named = List<Place>()
  for place in places {
    // On a phone, a child between two others has room for only a short name.
    is_hemmed_in = [-1.0, 1.0].all(way => places.any(other => {
      other.side * place.side > 0.0 and 0.0 < (other.along - place.along) * way < 3.5
    }))

    name = match place.build {
      :child => young.remove(
        young.find_where(it => it.size <= 3 or not is_hemmed_in) else panic("no short name")
      )
      :grown => grown.remove(0)
      :seated => "Old {grown.remove(0)}"
      :tall => "{pick(edit rng, titles)} {grown.remove(0)}"
      :stilts => "Stilts {grown.remove(0)}"
    }

    named.push(Place { ..place, name })
  }

  named
}
