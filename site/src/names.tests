import test_tabs { BrowserTab, wait }
import ./helpers { all_routes, number_of }
import ./player { hex, open_menu, pin, pixel_of, street }
import ./routes { Route }
import ./vector { Vector }

// The pixels within a few steps of this one that are the color of a name's tag.
fn cream_around(tab: BrowserTab, middle: Flat) -> Set<(Int, Int)> {
  (across, down) = (middle.x.to_int_clamped(), middle.y.to_int_clamped())
  height = tab.bounding_box(street).height.to_int_clamped()
  var cream = Set<(Int, Int)>()
  for x in max(across - 70, 0)..across + 70 {
    for y in max(down - 65, 0)..min(down + 35, height) {
      if hex(tab.color_at(street, F64(x), F64(y))) == "#fff8ea" { cream.add((x, y)) }
    }
  }

  cream
}

// The width and height of each patch that these pixels join up into.
fn patches(take pixels: Set<(Int, Int)>) -> List<(Int, Int)> {
  var sizes = List<(Int, Int)>()
  for seed in copy pixels {
    if not pixels.swap_remove(seed) { continue }
    var edge: List<(Int, Int)> = [seed], low = seed, high = seed
    while edge.pop() is some((x, y)) {
      low = (min(low.0, x), min(low.1, y))
      high = (max(high.0, x), max(high.1, y))
      for next in [(x - 1, y), (x + 1, y), (x, y - 1), (x, y + 1)] {
        if pixels.swap_remove(next) { edge.push(next) }
      }
    }

    sizes.push((high.0 - low.0 + 1, high.1 - low.1 + 1))
  }

  sizes
}

// How many tags are seen round two neighbors, during a pause. A tag is 14 pixels high, so two that
// have run together count as one at most, and one that's cut off isn't counted.
fn count_tags(width: Int, route: Route, time: Duration, neighbors: [Str]) -> Int {
  tab = open_menu()
  tab.resize(width, 360, pixel_ratio: 2.0)
  tab.click("Ride {route.title()}")
  wait(time)

  // The pin goes on the road, so that its thread crosses no name.
  seconds = F64(time.ms()) / 1000.0
  parade = route.parade()
  road = parade.street.float_at(seconds).offset(ahead: 1.0)
  pin(tab, seconds, road.x, road.y, route: route)
  wait(250ms)

  homes = neighbors.map(name => parade.crowd[number_of(parade, name)].home)
  middle = pixel_of(tab, seconds, (homes[0] + homes[1]) / 2.0, route: route)
  patches(cream_around(tab, middle)).count(((across, down)) => across >= 20 and 13 <= down <= 15)
}

test "on a phone, Pip and Jules each have a whole tag" with test_tabs {
  set_time_limit(120s)
  expect count_tags(740, :named(:thimble_lane), 14s, ["Pip", "Jules"]) == 2
}

test "on a phone, Old Marlo and Peanut each have a whole tag" with test_tabs {
  set_time_limit(120s)
  expect count_tags(800, :named(:bobbin_bend), 17500ms, ["Old Marlo", "Peanut"]) == 2
}

test "a person takes up the room from their feet to the top of their hat" {
  body = body_of(Spectator("Sam", :tall, Vector { x: 3.0, y: 5.0 }))

  // Five meters toward the viewer are 3.4 down the picture, and Sam is 2.52 m high.
  expect (body.center - Flat { x: 3.0, y: 3.4 - 1.26 }).length() < 1e-9
  expect (body.size - Flat { x: 0.52, y: 2.52 }).length() < 1e-9
}

fn are_apart(a: Area, b: Area) -> Bool {
  (a_low, a_high) = (a.center - a.size / 2.0, a.center + a.size / 2.0)
  (b_low, b_high) = (b.center - b.size / 2.0, b.center + b.size / 2.0)
  a_high.x <= b_low.x or b_high.x <= a_low.x or a_high.y <= b_low.y or b_high.y <= a_low.y
}

// The tags, with their margins, on a street of this height in pixels. A letter is this wide for its
// height.
fn tags_on(crowd: [Spectator], height: F64, letter_width: F64) -> List<Area> {
  size = letter_size(height / 12.6)
  arrange(
    crowd,
    crowd.map(it => Flat { x: F64(it.name.size) * letter_width + 1.15, y: 1.75 } * size),
  )
}

test "on a street of 230 pixels or more, each name is clear of the rest and next to its owner" {
  crowd = each(all_routes).parade().crowd
  letter_width = each(0.5, 0.6, 0.7)
  for height in 230..700 by 5 {
    tags = tags_on(crowd, F64(height), letter_width)
    for person, tag in tags {
      expect tags[..person].all(other => are_apart(tag, other))
      expect crowd.all(spectator => are_apart(tag, body_of(spectator)))

      // It's straight over their head or under their feet, and no more than 25 cm away.
      gap = tag.center - body_of(crowd[person]).center
      expect gap.x.abs() <= tag.size.x / 2.0
      expect gap.y.abs() - (tag.size.y + crowd[person].build.height()) / 2.0 <= 0.25
    }
  }
}

test "every name finds a place, even in a huddle or on a street that's one pixel high" {
  crowd = Route.named(:grand_parade).parade().crowd
  huddle = crowd.map(spectator => Spectator { ..spectator, position: crowd[0].home })
  for tags in [tags_on(huddle, 230.0, 0.6), tags_on(crowd, 1.0, 0.6)] {
    for person, tag in tags { expect tags[..person].all(other => are_apart(tag, other)) }
  }
}
