import fnv
import ./numbered

// These are the children who stand further back than a top hat, within 2 m. Those on stilts wear
// one too, but aren't relied on.
fn guarded_on(number: Int) -> Int {
  (street, places) = (numbered.road(number), numbered.places(number))
  spots = places.map(place => (place, street.pose_at(place.along).offset(right: place.side)))
  spots.count(((child, spot)) => {
    child.build == :child and spots.any(((hat, hat_spot)) => {
      hat.build == :tall and hat.side.abs() < child.side.abs() and hat_spot.distance_to(spot) <= 2.0
    })
  })
}

test "every crowd fits its row of the table, uses both sidewalks and has a deck chair" {
  for number in 1..=999 {
    places = numbered.places(number)
    (guarded, stilts) = (guarded_on(number), places.count(place => place.build == :stilts))
    match number {
      1..=99 => expect 12 <= places.size <= 16 and guarded >= 2 and stilts == 0
      100..=499 => expect 17 <= places.size <= 22 and guarded >= 3
      else => expect 23 <= places.size <= 29 and guarded >= 5 and stilts >= 1
    }

    expect places.size == numbered.crowd_size(number)
    expect places.any(place => place.side > 0.0) and places.any(place => place.side < 0.0)
    expect places.any(place => place.build == :seated)
    expect Set.of(places.map(place => place.name)).size == places.size
    expect places.all(place => 5.0 < place.along < numbered.road(number).length() - 5.0)
  }
}

fn count_kinds(describe: fn(Place) -> Text) -> Int {
  Set.of(List.filled_by(999, i => numbered.places(i + 1).map(describe).join(", "))).size
}

test "no two numbers share a crowd, by its names or by who stands on which side in what order" {
  expect count_kinds(place => place.name) == 999
  expect count_kinds(place => "{place.build.name} {place.side > 0.0}") == 999
}

// The sizes of a street's groups, from least to most. People less than 3 m apart are in one.
fn group_sizes(places: [Place]) -> List<Int> {
  var sizes = List<Int>()
  for is_near in [false, true] {
    var last = -10.0
    for place in places.filter(place => (place.side > 0.0) == is_near) {
      if place.along - last < 3.0 { sizes[sizes.size - 1] += 1 } else { sizes.push(1) }
      last = place.along
    }
  }

  sizes.sorted()
}

test "people are grouped in many ways, and not in one way that's shuffled" {
  for first in [1, 100, 500] {
    groupings = List.filled_by(99, i => group_sizes(numbered.places(first + i)))
    expect groupings.all(grouping => groupings.count(other => other == grouping) <= 10)
    expect Set.of(groupings).size >= 40
  }
}

// Friends compare scores, and best scores are saved by number. So if this fails, undo the change
// that it has noticed, and leave the figure alone.
test "the 999 streets are the same as they've always been" {
  var words = ""
  for number in 1..=999 {
    street = numbered.road(number)
    for stretch in street.stretches { words += "{stretch.length} {stretch.degrees}," }
    for top in street.bumps { words += "{top}," }
    for place in numbered.places(number) {
      words += "{place.name} {place.build.name} {place.along} {place.side},"
    }
  }

  expect fnv.hash_32(words.bytes) == 2515670409
}
