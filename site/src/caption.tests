import test_tabs { BrowserTab, css, role, wait }
import ./flight { Arc }
import ./player {
  aim_at, before, caption, counts, home_of, past, pin, start_ride, throw_at, wait_for_ending,
}
import ./vector { Vector }

with test_tabs

// Lofty Sam stands at (27.4, -4.3), and Wren is behind at (28.2, -5.6).
test "following the advice gets a favor past Lofty Sam to Wren" {
  set_time_limit(120s)
  tab = start_ride()
  wait(14s)
  tab.click("Lob")
  pin(tab, 14.0, 22.2, -4.3)
  expect caption(tab).ends_with(
    "Lofty Sam will grab what's meant for Wren. Lob a decoy a few steps to one side first."
  )
  tab.click("Throw")
  wait(1s)

  tab.click("Dart")
  pin(tab, 15.0, 27.3, -6.2)
  expect caption(tab)
    .ends_with("Lofty Sam has gone for the decoy. Now dart one just past Wren's feet!")
  tab.click("Throw")
  wait(500ms)
  expect caption(tab) == "Lofty Sam caught the red heart!"
  expect counts(tab) == ["2 of 12", "13", "2", "0"]
  expect tab.count(css(".bead-child.pleased")) == 1
}

test "without a decoy Lofty Sam takes two, and only the first of them scores" {
  set_time_limit(120s)
  tab = start_ride()
  wait(14s)
  for _ in 0..2 {
    pin(tab, 14.0, 26.1, -6.0)
    tab.click("Throw")
  }

  wait(1s)
  expect caption(tab)
    == "Lofty Sam took the yellow star too. No point, but both hands are now full."
  expect counts(tab) == ["1 of 12", "13", "2", "0"]
  expect tab.count(css(".bead.pleased")) == 1 and tab.count(css(".bead-tall.pleased")) == 1
}

test "Old Fen scoops up two darts, of which only the first scores, and has no hand for a third" {
  set_time_limit(120s)
  tab = start_ride()
  wait(10s)
  for (seconds, report, caught, dropped) in [
    (10.0, "Old Fen scooped up the red heart!", 1, 0),
    (11.0, "Old Fen took the yellow star too. No point, but both hands are now full.", 2, 0),
    (12.0, "The teal fish fell to the ground.", 2, 1),
  ] {
    throw_at(tab, seconds, home_of("Old Fen"), :dart)
    wait(1s)
    expect caption(tab) == report
    expect counts(tab) == ["1 of 12", "{15 - caught - dropped}", "{caught}", "{dropped}"]
  }
}

test "Old Fen scoops up a dart from 0.6 m toward the road, but not from 1 m" {
  set_time_limit(120s)
  (gap, report, caught, dropped) = each(
    (0.6, "Old Fen scooped up the red heart!", "1", "0"),
    (1.0, "The red heart fell to the ground.", "0", "1"),
  )

  tab = start_ride()
  wait(10s)
  throw_at(tab, 10.0, home_of("Old Fen") + Vector { y: gap }, :dart)
  wait(1s)
  expect caption(tab) == report
  wait_for_ending(tab, 21s)
  expect tab.texts(css("dd"))[1..3] == [caught, dropped]
  expect tab.texts(css("h1")) == ["{caught} of 12 pleased"]
}

test "a miss is reported for a few seconds" {
  tab = start_ride()
  expect caption(tab) == "When someone is near, press on the street to pause and aim."
  pin(tab, 0.0, 0.0, 3.0)
  tab.click("Throw")
  wait(2s)
  expect caption(tab) == "The red heart fell to the ground."
  wait(3s)
  expect caption(tab) == ""
}

const warning =
  "Lofty Sam will grab what's meant for Wren. Lob a decoy a few steps to one side first."

test "once a dart is on its way to Wren, the caption says so and doesn't ask for another" {
  set_time_limit(120s)
  tab = start_ride()
  wait(14s)
  throw_at(tab, 14.0, before("Lofty Sam", 2.0), :lob)
  wait(750ms)
  aim_at(tab, 14.75, past("Wren", 14.75, 0.6), :dart)
  expect caption(tab)
    .ends_with(". Lofty Sam has gone for the decoy. Now dart one just past Wren's feet!")
  tab.click("Throw")
  wait(250ms)
  aim_at(tab, 15.0, past("Wren", 15.0, 0.6), :dart)
  expect caption(tab).ends_with(". A favor is already on its way to Wren.")
  tab.click("Ride on")
  wait_for_ending(tab, 18s)
  expect tab.texts(css("li")).has("Wren yellow star")
}

test "there's a warning for the toss that Lofty Sam grabs, and none for the dart that Wren catches" {
  set_time_limit(120s)
  (arc, catcher) = each((Arc.toss, "Lofty Sam"), (Arc.dart, "Wren"))
  tab = start_ride()
  wait(17s)
  aim_at(tab, 17.0, home_of("Wren"), arc)
  expect caption(tab).ends_with(warning) == (catcher == "Lofty Sam")
  expect caption(tab).contains("Lofty Sam") == (catcher == "Lofty Sam")
  tab.click("Throw")
  wait(1500ms)
  expect caption(tab) == "{catcher} caught the red heart!"
}

test "a toss that was meant for Wren, but will be Lofty Sam's, isn't on its way to Wren" {
  set_time_limit(120s)
  tab = start_ride()
  wait(14s)
  throw_at(tab, 14.0, home_of("Wren"), :toss)
  wait(250ms)
  aim_at(tab, 14.25, past("Wren", 14.25, 0.6), :dart)
  expect caption(tab)
    .ends_with(". Lofty Sam is after a favor, but a dart wouldn't get to Wren just now.")
}

test "once I've thrown to Pip, the news about Robin isn't shown again" {
  set_time_limit(120s)
  tab = start_ride()
  wait(3s)
  throw_at(tab, 3.0, home_of("Robin"), :toss)
  wait(1500ms)
  expect caption(tab) == "Robin caught the red heart!"
  wait(500ms)
  throw_at(tab, 5.0, home_of("Pip"), :toss)
  wait(500ms)
  expect caption(tab) == ""
  wait(750ms)
  expect caption(tab) == "Pip caught the yellow star!"
}

test "there's no warning about Lofty Sam once both hands are full" {
  set_time_limit(120s)
  tab = start_ride()
  wait(14s)
  for _ in 0..2 { throw_at(tab, 14.0, home_of("Wren"), :toss) }
  wait(2s)
  aim_at(tab, 16.0, home_of("Wren"), :toss)
  expect caption(tab) == "The float is doing 1.9 m/s round a left bend."
  tab.click("Throw")
  wait(1500ms)
  expect caption(tab) == "Wren caught the teal fish!"
  expect counts(tab) == ["2 of 12", "12", "3", "0"]
}

test "a pause says how to aim until I've thrown two" {
  how_to_aim = "Drag the blue pin, allow for the drift that the gold beads show, and press Throw."
  tab = start_ride()
  for way_on in ["escape", "space", "space"] {
    tab.press("space")
    expect caption(tab) == "The float is doing 1.9 m/s. {how_to_aim}"
    tab.press(way_on)
  }

  tab.press("space")
  expect caption(tab) == "The float is doing 1.9 m/s."
}
