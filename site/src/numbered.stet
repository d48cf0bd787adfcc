// Streets 1 to 999, each of which is made from its number alone.
//
// Friends compare scores on these, so a change to any draw here gives them different streets. Only
// `below`, `sample` and `shuffle` are used, which Stet keeps the same from release to release.
import random { Rng }
import unicode
import ./crowds
import ./routes { Place }
import ./street { Street, Stretch }

pub const last = 999
pub type Number = Int where 1 <= it <= last

// Reads what the player has typed.
pub fn read_number(typed: Str) -> Number? {
  Number.of(try unicode.trim(typed).bytes.parse_digits(10))
}

// `guarded`, `bumps` and `stilts` are the fewest that a street may have.
pub table Level | fewest: Size | most: Size | spare: Size | speed: F64 | thread: F64 | guarded: Size
    | bumps: Size | stilts: Size {
  gentle | 12 | 16 | 3 | 2.0 | 1.0  | 2 | 0 | 0
  brisk  | 17 | 22 | 2 | 2.5 | 0.55 | 3 | 4 | 0
  grand  | 23 | 29 | 1 | 3.0 | 0.4  | 5 | 6 | 1
}

pub table level_of(number: Number) -> Level {
  1..=99    => :gentle
  100..=499 => :brisk
  else      => :grand
}

// Each part of a street has random numbers of its own, so it can be made without the others.
type Part = size | road | crowd

fn dice(number: Number, part: Part) -> Rng { random.stream(number, Int(part)) }

// A whole number from `low` to `high`, including both.
pub fn roll(edit rng: Rng, low: Int, high: Int) -> Int { low + rng.below(high - low + 1) }

pub fn crowd_size(number: Number) -> Size {
  level = level_of(number)
  var rng = dice(number, :size)
  roll(edit rng, level.fewest, level.most)
}

pub fn blurb(number: Number) -> Text {
  pace = match level_of(number) {
    :gentle => "Slow and smooth"
    :brisk => "Brisk and bumpy"
    :grand => "Fast and crowded"
  }

  bends = road(number).stretches.count(stretch => stretch.degrees != 0.0)
  hats = places(number).count(place => place.build.is_greedy())
  "{pace}, with {bends} bends and {hats.with_noun("top hat", "top hats")}."
}

pub fn places(number: Number) -> List<Place> {
  var rng = dice(number, :crowd)
  crowds.gather(edit rng, road(number), level_of(number), crowd_size(number))
}

pub fn road(number: Number) -> Street {
  level = level_of(number)
  var rng = dice(number, :road)

  // A larger crowd takes longer to pass.
  seconds = 20 + crowd_size(number) / 2 + rng.below(10)
  meters = (F64(seconds) * level.speed).to_int_clamped()
  stretches = wind(edit rng, meters)
  bumps = if level.bumps == 0 { 0 } else { roll(edit rng, level.bumps, 2 * level.bumps + 1) }
  spots = List.filled_by((meters - 14) / 3, i => F64(9 + 3 * i))
  Street { stretches, bumps: rng.sample(spots, bumps).sorted(), speed: level.speed }
}

// The road swings to each side in turn, and ends up facing the way that it began. It keeps within
// what the camera can follow, which is about 36 degrees from that way and 4 degrees a meter.
fn wind(edit rng: Rng, meters: Int) -> List<Stretch> {
  var left = meters - roll(edit rng, 4, 14), heading = 0, way = 2 * rng.below(2) - 1
  var stretches: List<Stretch> = [Stretch { length: F64(meters - left) }]
  widest = roll(edit rng, 16, 36)
  while left >= 32 {
    length = roll(edit rng, 9, 18)
    degrees = (way * roll(edit rng, 8, widest) - heading).clamp(-4 * length, 4 * length)
    stretches.push(Stretch { length: F64(length), degrees: F64(degrees) })
    heading += degrees
    way = -way
    left -= length

    straight = roll(edit rng, 4, 12)
    if rng.below(3) == 0 and left - straight >= 14 {
      stretches.push(Stretch { length: F64(straight) })
      left -= straight
    }
  }

  stretches + [Stretch { length: 10.0, degrees: F64(-heading) }, Stretch { length: F64(left - 10) }]
}
