import test_tabs { BrowserTab, wait }
import ./flight { Flight, Throw }
import ./player { color_of, counts, home_of, open_menu, pin, start_ride, throw_at, toss_to }
import ./routes { Route }
import ./vector { Vector }

with test_tabs

const trousers = "#4a4363"
const ink = "#3b2b3a"
const robin_skin = "#f9d5b8"

fn is_standing_at(tab: BrowserTab, seconds: F64, feet: Vector) -> Bool {
  [-0.1, 0.1].all(side => color_of(tab, seconds, feet + Vector { x: side, z: 0.35 }) == trousers)
}

// Robin's place is at (9, -4.1). At 5 s the seamstress is at x = 8.6, and a lob drifts 3.61 m.
test "Robin is seen to step out for a favor, to reach from there, and to go back" {
  set_time_limit(120s)
  home = Vector { x: 9.0, y: -4.1 }
  tab = start_ride()
  wait(5s)
  expect is_standing_at(tab, 5.0, home)
  tab.click("Lob")
  pin(tab, 5.0, 10.7 - 3.61, -4.4)
  tab.click("Throw")
  wait(500ms)

  // Robin means to come the full 1.3 m, to meet it a little short of its landing at (10.7, -4.4).
  // A pause on the way marks that spot.
  spot = Vector { x: 10.27, y: -3.8 }
  pin(tab, 5.5, 12.0, 4.0)
  wait(250ms)
  expect color_of(tab, 5.5, spot) == ink
  tab.click("Ride on")
  wait(750ms)
  expect is_standing_at(tab, 6.25, spot) and not is_standing_at(tab, 6.25, home)

  // Robin's hands are up for the favor, which is 4.3 m up and toward the float.
  expect color_of(tab, 6.25, spot + Vector { x: 0.28, z: 1.91 }) == robin_skin

  // A pause rings the ends of Robin's arms, 0.72 m from shoulders that are 1.25 m up.
  (ringed, bare) = (spot + Vector { x: 0.72, z: 1.25 }, home + Vector { x: -0.72, z: 1.25 })
  before = [ringed, bare].map(point => color_of(tab, 6.25, point))
  pin(tab, 6.25, 12.0, 4.0)
  wait(250ms)
  expect color_of(tab, 6.25, ringed) != before[0]
  expect color_of(tab, 6.25, bare) == before[1]

  tab.click("Ride on")
  wait(2750ms)
  expect is_standing_at(tab, 9.0, home) and not is_standing_at(tab, 9.0, spot)
}

// Old Fen sits at (20, -4.5), with shoulders 0.85 m up and arms of 0.65 m.
test "someone who holds two shows both, and loses the ring that marks a free hand" {
  set_time_limit(120s)
  tab = start_ride()
  wait(10s)
  ring = Vector { x: 20.46, y: -4.5, z: 0.39 }
  for (seconds, has_free_hand) in [(11.5, true), (13.0, false)] {
    toss_to(tab, seconds - 1.5, "Old Fen")
    wait(1500ms)
    bare = color_of(tab, seconds, ring)
    pin(tab, seconds, 24.0, 4.0)
    wait(250ms)
    expect (color_of(tab, seconds, ring) != bare) == has_free_hand
  }

  expect color_of(tab, 13.0, Vector { x: 19.44, y: -4.5, z: 1.21 }) == "#e8384f"
  expect color_of(tab, 13.0, Vector { x: 20.6, y: -4.5, z: 1.21 }) == "#ffc531"
}

test "a scoop is cheered and held up, and a dropped favor is still there when Sam has walked back" {
  set_time_limit(120s)
  (fen, sam) = (home_of("Old Fen"), home_of("Lofty Sam"))
  tab = start_ride()
  wait(10s)
  throw_at(tab, 10.0, fen, :dart)
  wait(1s)

  // This is the cheer's red tag, just above its letters.
  expect color_of(tab, 11.0, fen + Vector { z: 2.24 }) == "#d6455d"
  wait(2s)
  expect color_of(tab, 13.0, fen + Vector { x: -0.56, z: 1.21 }) == "#e8384f"
  expect color_of(tab, 13.0, fen) != "#e8384f"

  wait(1s)
  throw_at(tab, 14.0, sam, :dart)
  wait(3s)
  expect counts(tab) == ["1 of 12", "13", "1", "1"]
  expect is_standing_at(tab, 17.0, sam)

  // This is the yellow star, in Sam's shadow.
  expect color_of(tab, 17.0, sam + Vector { z: -0.06 }) == "#d4a331"
}

test "the float is seen to rise over Cobble Hill's first bump" {
  tab = open_menu()
  tab.click("Ride Cobble Hill")
  wait(3500ms)

  // At 9.1 m it's 0.315 m up, which lifts the front wheel's hub from 0.26 m.
  wheel = [0.745, 0.09].map(z => {
    color_of(tab, 3.5, Vector { x: 10.25, y: 1.06, z }, route: :named(:cobble_hill))
  })

  expect wheel[0] == "#f2b33d" and wheel[1] != "#f2b33d"
}

// Where the guide to a lob from the start of a street would be, if all of it were shown.
data Marks { stitches: List<Vector>, beads: List<Vector>, shadow: List<Vector> }

fn marks_for(route: Route, aim: Vector) -> Marks {
  flight = Flight(route.parade().street, 0.0, Throw { aim, arc: :lob })
  start = flight.start.on_ground() + aim
  drift = flight.landing() - start
  steps = (drift.length() / 0.25).to_int_clamped()
  Marks {
    stitches: List.filled_by(26, i => flight.position_at(1.9 * (F64(i) + 0.275) / 26.0)),
    beads: List.filled_by(steps - 1, i => start + drift * (F64(i + 1) / F64(steps))),
    // A point for each tenth of the way, but for the first two, which are under the float.
    shadow: List.filled_by(8, i => flight.position_at(0.19 * (F64(i) + 2.2)).on_ground()),
  }
}

// How many of these points the guide marks, however faintly, when the pin is moved to (0.5, 5).
fn count_marked(tab: BrowserTab, points: [Vector]) -> Int {
  pin(tab, 0.0, -5.0, -3.0)
  wait(250ms)
  bare = points.map(point => (point, color_of(tab, 0.0, point)))
  pin(tab, 0.0, 0.5, 5.0)
  wait(250ms)
  bare.count(((point, color)) => color_of(tab, 0.0, point) != color)
}

test "each street shows less of the flight and of the drift than the one before" {
  set_time_limit(120s)
  tab = open_menu()

  // They show all, 70%, 55% and 40% of 26 stitches, and of drifts of 14, 17, 19 and 22 steps.
  for (route, stitches, beads, shadow) in [
    (Route.named(:thimble_lane), 26, 13, 8),
    (:named(:bobbin_bend), 19, 11, 5),
    (:named(:cobble_hill), 15, 10, 4),
    (:named(:grand_parade), 11, 8, 2),
  ] {
    tab.click("Ride {route.title()}")
    tab.click("Lob")
    marks = marks_for(route, Vector { x: 1.4, y: 5.0 })
    expect count_marked(tab, marks.stitches) == stitches
    expect count_marked(tab, marks.beads) == beads
    expect count_marked(tab, marks.shadow) == shadow
    tab.click("All streets")
  }
}
