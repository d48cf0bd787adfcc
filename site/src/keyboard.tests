// What Space does, once the player has tabbed to a button or gone back to the pointer.
import test_tabs { BrowserTab, css, role, wait }
import ./player {
  chosen_arc, counts, pause_after_a_throw, pin, progress, read_and_close, start_ride, street,
}

with test_tabs

const help = role(:dialog, "How to play")

fn tab_to(tab: BrowserTab, button: Str, key: Str = "shift+tab") {
  for _ in 0..20 {
    tab.press(key)
    if tab.is_focused(button) { return }
  }

  panic("{key} doesn't reach {button}")
}

test "Space on Ride on rides on, and the next Space pauses" {
  tab = start_ride()
  tab.press("space")
  tab_to(tab, "Ride on", key: each("tab", "shift+tab"))
  tab.press("space")
  wait(1s)
  expect progress(tab) == "3" and counts(tab)[1] == "15"
  tab.press("space")
  expect tab.is_visible("Throw") and counts(tab)[1] == "15"
  tab.press("space")
  expect counts(tab)[1] == "14"
}

test "holding Space on Lob only chooses it, and a press on the street gives Space back" {
  tab = start_ride()
  tab.press("space")
  tab_to(tab, "Lob")
  tab.key_down("space")
  for _ in 0..3 { tab.key_repeat("space") }
  expect chosen_arc(tab) == "Lob"
  tab.key_up("space")
  expect chosen_arc(tab) == "Lob" and tab.is_visible("Throw") and counts(tab)[1] == "15"

  pin(tab, 0.0, 0.0, 3.0)
  tab.press("space")
  expect chosen_arc(tab) == "Lob" and counts(tab)[1] == "14"
}

test "Space throws after clicks, whatever keys came between" {
  tab = start_ride()
  tab.press("space")
  tab.click("Dart")
  tab.press("3")
  tab.click("How to play")
  expect tab.is_visible(help)
  tab.press("escape")
  tab.press("space")
  expect chosen_arc(tab) == "Lob" and counts(tab)[1] == "14" and not tab.is_visible(help)
}

// What shows once a key has been held on the button that's this many stops back from Throw.
fn after_tabbing(take tab: BrowserTab, stops: Int, key: Str, repeats: Int) -> Text {
  for _ in 0..stops { tab.press("shift+tab") }
  before = counts(tab)[1]
  tab.key_down(key)
  for _ in 0..repeats { tab.key_repeat(key) }
  tab.key_up(key)
  expect counts(tab).is_empty() or counts(tab)[1] == before
  read_and_close(tab)
}

test "on each button that Tab reaches, a held Space or Enter does what one Enter does" {
  set_time_limit(120s)
  stops = each(1..8)
  once = after_tabbing(pause_after_a_throw(), stops, "enter", 0)
  expect after_tabbing(pause_after_a_throw(), stops, "space", 3) == once
  expect after_tabbing(pause_after_a_throw(), stops, "enter", 3) == once
}

test "a key that's held on All streets doesn't go on to start a ride from the menu" {
  screen = after_tabbing(start_ride(), 6, each("space", "enter"), 3)
  expect screen.contains("Throws from the Float")
}

test "Space goes on pressing a button that was tabbed to, whatever keys came between" {
  tab = pause_after_a_throw()
  tab_to(tab, "Lob")
  for key in ["space", "enter", "1", "left", "?", "escape", "space"] { tab.press(key) }
  expect chosen_arc(tab) == "Lob" and tab.is_visible("Throw") and counts(tab)[1] == "14"

  tab_to(tab, "Throw", key: "tab")
  tab.press("space")
  expect counts(tab)[1] == "13"
}

// From a ride or a pause, these two presses make one throw, and press no button.
fn expect_space_throws(tab: BrowserTab) {
  was_paused = tab.is_visible("Throw")
  basket = counts(tab)[1].to_int() else panic("no count")
  for _ in 0..2 { tab.press("space") }
  expect counts(tab)[1] == "{basket - 1}" and tab.is_visible("Throw") == was_paused
}

test "a click or a tap on any button, even in a dialog, gives Space back until the next Tab" {
  set_time_limit(120s)
  is_touch = each(false, true)
  tab = pause_after_a_throw(has_touch: is_touch)
  for (tabbed, key, pressed) in [
    ("Lob", "1", "Lob"),
    ("Toss", "1", "Dart"),
    ("Lob", "1", "Turn sound off"),
    ("Lob", "1", street),
    ("How to play", "space", "Got it"),
    ("All streets", "space", "Stay"),
    ("Lob", "1", "Ride on"),
    ("Lob", "1", "Pause and aim"),
  ] {
    tab_to(tab, tabbed)
    tab.press(key)
    if is_touch { tab.tap(pressed) } else { tab.click(pressed) }
    for later in ["2", "left", "shift+m", "alt+tab"] { tab.press(later) }
    expect_space_throws(tab)
  }
}

test "however the ride goes on, Space doesn't stay with the disabled Ride on" {
  tab = pause_after_a_throw()
  for key in ["space", "enter", "escape"] {
    tab_to(tab, "Ride on")
    tab.press(key)
    expect_space_throws(tab)
    tab.press("space")
  }
}

test "a Tab inside the help doesn't hand Space to a button that was only clicked" {
  tab = pause_after_a_throw()
  tab.click("How to play")
  tab_to(tab, "Got it", key: "tab")
  tab.press("space")
  expect not tab.is_visible(help)
  expect_space_throws(tab)
}

// When Tab brings the focus in from the browser's own bar, the page hears only the key's release.
test "Space presses a button that Tab reached from outside the page" {
  tab = pause_after_a_throw()
  tab.key_down("tab")
  tab.click("Dart")
  tab.focus("Lob")
  tab.key_up("tab")
  tab.press("space")
  expect chosen_arc(tab) == "Lob" and counts(tab)[1] == "14"
}

test "after riding on with Escape, Space pauses and doesn't press the button that was tabbed to" {
  (stops, button) = each((2, "Lob"), (7, "All streets"))
  tab = start_ride()
  tab.press("space")
  for _ in 0..stops { tab.press("shift+tab") }
  expect tab.is_focused(button)
  tab.press("escape")
  tab.press("space")
  expect tab.is_visible("Throw") and chosen_arc(tab) == "Toss" and counts(tab)[1] == "15"
}

test "an Escape that doesn't ride on leaves Space with the button that was tabbed to" {
  tab = start_ride()
  tab_to(tab, "Dart")
  for key in ["escape", "space"] { tab.press(key) }
  expect tab.is_visible("Pause and aim") and chosen_arc(tab) == "Dart"

  tab_to(tab, "Pause and aim", key: "tab")
  tab.press("space")
  tab_to(tab, "Lob")
  for key in ["?", "escape", "space"] { tab.press(key) }
  expect tab.is_visible("Throw") and chosen_arc(tab) == "Lob" and counts(tab)[1] == "15"

  tab_to(tab, "Throw", key: "tab")
  for key in ["space", "space"] { tab.press(key) }
  tab_to(tab, "All streets")
  for key in ["space", "escape", "space"] { tab.press(key) }
  expect tab.is_visible("Leave the parade?")
}

type WayOn = escape | click | tap | space | enter | screen_reader

test "whichever button was tabbed to, and however I ride on, Space then pauses and throws" {
  set_time_limit(3m)
  way = each(WayOn.all)
  tab = start_ride()
  for stops in 0..8 {
    tab.press("space")
    tab_to(tab, "Throw", key: "tab")
    for _ in 0..stops { tab.press("shift+tab") }
    if way is :space | :enter { tab_to(tab, "Ride on") }
    match way {
      :escape | :space | :enter => tab.press(way.name)
      :click => tab.click("Ride on")
      :tap => tab.tap("Ride on")
      // It clicks with no pointer, and can leave the focus where it is.
      :screen_reader => tab.fire_event("Ride on", "click")
    }

    expect tab.is_visible("Pause and aim")
    expect_space_throws(tab)
    expect chosen_arc(tab) == "Toss" and tab.is_visible("Turn sound off")
  }
}
