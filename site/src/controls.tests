import test_tabs { BrowserTab, css, wait }
import ./player {
  chosen_arc, color_of, counts, home_of, open_menu, pin, pin_blue, pixel_of, point_at, progress,
  read_and_close, start_ride, street, throw_at, throw_many, wait_for_ending,
}
import ./vector { up }

with test_tabs

const thread_red = "#d6455d"

test "the float stands still while a throw is set, and rides on afterward" {
  tab = start_ride()
  wait(6s)
  tab.click("Pause and aim")
  expect progress(tab) == "19"
  wait(3s)
  expect progress(tab) == "19"
  tab.click("Ride on")
  wait(3s)
  expect progress(tab) == "29"
  expect counts(tab) == ["0 of 12", "15", "0", "0"]
}

test "a favor hangs in the air while the next throw is set" {
  tab = start_ride()
  pin(tab, 0.0, 0.0, 3.0)
  tab.click("Throw")
  wait(1s)
  tab.click("Pause and aim")
  wait(2s)
  expect counts(tab) == ["0 of 12", "14", "0", "0"]
  tab.click("Ride on")
  wait(250ms)
  expect counts(tab) == ["0 of 12", "14", "0", "1"]
}

test "a throw straight at Old Fen drifts past, and one that allows for the speed is caught" {
  set_time_limit(120s)
  tab = start_ride()
  wait(11s)
  tab.press("space")
  tab.press("space")
  tab.press("space")
  for _ in 0..11 { tab.press("left") }
  for _ in 0..3 { tab.press("up") }
  tab.press("space")
  expect counts(tab) == ["0 of 12", "13", "0", "0"]
  wait(1500ms)
  expect counts(tab) == ["1 of 12", "13", "1", "1"]
  expect tab.count(css(".bead.pleased")) == 1 and tab.count(css(".bead-seated.pleased")) == 1

  // Old Fen holds up the second favor, which is the yellow star.
  expect color_of(tab, 12.5, Vector { x: 19.44, y: -4.5, z: 1.21 }) == "#ffc531"
}

test "the pin follows a drag, the ring shows the drift, and the favor lands in the ring" {
  tab = start_ride()
  wait(1s)
  point_at(tab, 1.0, Vector { x: 3.0, y: 4.0 })
  tab.pointer_down()
  point_at(tab, 1.0, Vector { x: -1.0, y: -4.0 })
  tab.pointer_up()
  point_at(tab, 1.0, Vector { x: 5.0, y: 5.0 })
  tab.click("Lob")
  wait(250ms)
  expect color_of(tab, 1.0, Vector { x: -1.0, y: -4.0, z: 0.75 }) == pin_blue

  // A lob drifts 1.9 s × 1.9 m/s = 3.61 m, and the ring's radius is 0.34 m.
  expect color_of(tab, 1.0, Vector { x: 2.95, y: -4.0 }) == thread_red
  tab.click("Throw")
  wait(1s)

  // It left (1, 0, 2.3) at (0.847, -2.105, 5.439) m/s, and has fallen 3.5 m from that line.
  expect color_of(tab, 2.0, Vector { x: 1.847, y: -2.105, z: 4.239 }) == "#e8384f"
  wait(1s)
  expect color_of(tab, 3.0, Vector { x: 2.56, y: -4.0 }) == "#e8384f"
}

test "a touch that's interrupted throws nothing, and leaves the game paused" {
  tab = start_ride(has_touch: true)
  tab.finger_down(street, 300.0, 100.0)
  tab.cancel_touch()
  wait(1s)
  expect tab.is_visible("Throw") and counts(tab)[1] == "15"
  tab.press("escape")
  expect tab.is_visible("Pause and aim")
}

// In a ride that was paused at its very start.
fn is_pin_at(tab: BrowserTab, x: F64, y: F64) -> Bool {
  wait(250ms)
  color_of(tab, 0.0, Vector { x, y, z: 0.75 }) == pin_blue
}

// A finger never comes back under the same id, so this interrupts a pointer that does.
test "a drag that's interrupted lets go of the pin" {
  tab = start_ride()
  point_at(tab, 0.0, Vector { x: 3.0, y: 4.0 })
  tab.pointer_down()
  point_at(tab, 0.0, Vector { x: -1.0, y: -4.0 })
  tab.fire_event(street, "pointercancel")
  point_at(tab, 0.0, Vector { x: 5.0, y: 5.0 })
  expect is_pin_at(tab, -1.0, -4.0) and counts(tab)[1] == "15"
}

test "a drag stays put while the window is too low to show the street, and its throw lands" {
  tab = start_ride()
  point_at(tab, 0.0, Vector { x: 3.0, y: 4.0 })
  tab.pointer_down()
  tab.resize(900, 110)
  tab.point_at(css(".scoreboard"), 300.0, 20.0)
  tab.pointer_up()
  tab.resize(900, 600)
  expect is_pin_at(tab, 3.0, 4.0)

  tab.click("Throw")
  wait(2s)
  expect counts(tab) == ["0 of 12", "14", "0", "1"]
}

test "of two fingers, the later has the pin, even once the earlier is lifted" {
  tab = start_ride(has_touch: true)
  [first, second, third] = [(3.0, 4.0), (-1.0, -4.0), (5.0, 5.0)].map(
    ((x, y)) => pixel_of(tab, 0.0, Vector { x, y })
  ) else panic("three points")
  tab.finger_down(street, first.x, first.y, finger: 1)
  tab.finger_down(street, second.x, second.y, finger: 2)
  tab.finger_move(street, third.x, third.y, finger: 1)
  expect is_pin_at(tab, -1.0, -4.0)
  tab.finger_up(finger: 1)
  tab.finger_move(street, first.x, first.y, finger: 2)
  expect is_pin_at(tab, 3.0, 4.0)
}

test "a right click doesn't pause, and the pin goes no further than she can throw" {
  tab = start_ride()
  tab.right_click(street)
  expect tab.is_visible("Pause and aim")

  // She's at x = -0.9, and this is 12.5 m from her.
  pin(tab, 0.0, 11.1, 3.5)
  expect is_pin_at(tab, 8.7, 2.8)
}

test "holding Space or clicking twice doesn't throw by accident" {
  tab = start_ride()
  tab.key_down("space")
  for _ in 0..5 { tab.key_repeat("space") }
  tab.key_up("space")
  expect tab.is_visible("Throw") and counts(tab)[1] == "15"

  tab.click("Ride on")
  tab.double_click("Pause and aim")
  expect tab.is_visible("Throw") and counts(tab)[1] == "15"
}

// What the page shows once a key has been held on this button, while a throw was being set.
fn after_holding(key: Str, button: Str, repeats: Int) -> Text {
  tab = start_ride()
  tab.press("space")
  tab.focus(button)
  tab.key_down(key)
  for _ in 0..repeats { tab.key_repeat(key) }
  tab.key_up(key)
  read_and_close(tab)
}

test "holding a shortcut does the same as pressing it, unless it moves the pin" {
  set_time_limit(120s)
  for command in commands {
    if command.id is :nudge(_) { continue }
    expect after_holding(command.keys, "Throw", 1) == after_holding(command.keys, "Throw", 0)
  }

  tab = start_ride()
  pin(tab, 0.0, -1.0, 4.0)
  tab.key_down("right")
  for _ in 0..4 { tab.key_repeat("right") }
  tab.key_up("right")
  expect is_pin_at(tab, 0.0, 4.0)
}

test "holding Enter presses a button once, and nothing on the screen that it leads to" {
  set_time_limit(120s)
  button = each("Throw", "All streets")
  expect after_holding("enter", button, 1) == after_holding("enter", button, 0)
}

test "Space throws, even when another button was the last to be clicked" {
  tab = start_ride()
  tab.press("space")
  tab.click("Dart")
  tab.press("3")
  tab.press("space")
  expect counts(tab)[1] == "14"
  expect chosen_arc(tab) == "Lob"
}

test "the keys move the pin and choose the arc, and the ring follows both" {
  tab = start_ride()
  pin(tab, 0.0, -1.0, 4.0)
  for key in ["right", "right", "right", "down", "down"] { tab.press(key) }
  expect is_pin_at(tab, -0.4, 4.4)

  // The ring's far edge is 0.34 m past a drift of 1.9 m/s for 0.6 s, 1.15 s or 1.9 s.
  for (key, edge) in [("1", 1.08), ("2", 2.125), ("3", 3.55)] {
    tab.press(key)
    wait(250ms)
    expect color_of(tab, 0.0, Vector { x: edge, y: 4.4 }) == thread_red
  }
}

test "the float doesn't hurry to the finish until the last favor has been seen to land" {
  set_time_limit(120s)
  tab = start_ride()
  tab.click("Lob")
  throw_many(tab, 15)
  wait(2500ms)
  expect counts(tab)[1] == "0" and progress(tab) == "8"
}

test "the ring that gives the landing away is gone from the later streets" {
  tab = open_menu()
  tab.click("Ride Grand Parade")
  pin(tab, 0.0, -1.0, -4.0)
  wait(250ms)
  expect color_of(tab, 0.0, Vector { x: -1.0, y: -4.0, z: 0.75 }) == pin_blue

  // A toss drifts 1.15 s × 3 m/s = 3.45 m, in 13 steps from bead to bead.
  expect color_of(tab, 0.0, Vector { x: -1.0 + 2.0 * 3.45 / 13.0, y: -4.0 }) == "#f2b33d"
  expect color_of(tab, 0.0, Vector { x: 2.79, y: -4.0 }) == "#eddfc2"
}

test "the pin starts at the nearest person who isn't after a favor, and the arc lasts for a ride" {
  set_time_limit(120s)
  tab = start_ride()
  wait(5s)
  tab.press("space")
  wait(250ms)
  expect color_of(tab, 5.0, home_of("Robin") + up(0.75)) == pin_blue
  throw_at(tab, 5.0, home_of("Robin"), :lob)
  wait(500ms)
  tab.press("space")
  wait(250ms)
  expect color_of(tab, 5.5, home_of("Pip") + up(0.75)) == pin_blue and chosen_arc(tab) == "Lob"

  tab.press("escape")
  wait_for_ending(tab, 27s)
  tab.click("Ride again")
  expect chosen_arc(tab) == "Toss"
}
