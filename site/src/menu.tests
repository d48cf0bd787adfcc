import test_tabs { BrowserTab, css, role, wait }
import ./player { counts, hex, open_menu, progress, start_ride, street }

with test_tabs

const slot = "throws-from-the-float"

test "the menu lists the streets, and its own parade is no part of the player's" {
  tab = open_menu()
  expect tab.texts(css("small")) == [
    "12 people, 15 favors",
    "18 people, 21 favors",
    "22 people, 24 favors",
    "29 people, 30 favors",
  ]

  wait(3s)
  tab.click("Ride Grand Parade")
  expect counts(tab) == ["0 of 29", "30", "0", "0"] and progress(tab) == "0"
  expect tab.stored(:local, slot) is none
}

fn colors_across(tab: BrowserTab) -> List<Text> {
  List.filled_by(20, i => hex(tab.color_at(street, 20.0 + F64(i) * 44.0, 330.0)))
}

test "the menu's parade rolls on, unless the player has asked for reduced motion" {
  is_reduced = each(false, true)
  tab = open_menu()
  tab.set_reduced_motion(is_reduced)
  wait(250ms)
  before = colors_across(tab)
  wait(2s)
  expect (colors_across(tab) == before) == is_reduced
}

test "Space starts the first street, and doesn't also pause it" {
  tab = open_menu()
  tab.press("space")
  expect tab.texts(css("h1")) == ["Thimble Lane"] and tab.is_visible("Pause and aim")
}

test "saved scores show their rosettes, and one that's impossible is ignored" {
  tab = open_menu()
  tab.store(:local, slot, `{"best_scores":{"thimble_lane":12,"bobbin_bend":9,"cobble_hill":23}}`)
  tab.reload()
  expect tab.texts(css("small"))[..3] == ["Best: 12 of 12", "Best: 9 of 18", "22 people, 24 favors"]
  expect tab.count(css(".rosette-gold")) == 1 and tab.count(css(".rosette-bronze")) == 1
  expect tab.is_focused("Ride Cobble Hill")
}

test "a worse ride leaves the best score alone" {
  set_time_limit(120s)
  tab = start_ride()
  tab.store(:local, slot, `{"best_scores":{"thimble_lane":7}}`)
  for _ in 0..30 { tab.press("space") }
  wait(8s)

  // From the start of the street, only Robin is in range.
  expect tab.texts(css("h1")) == ["1 of 12 pleased"] and tab.texts(css("dd")).last() == "7"
  tab.click("All streets")
  expect tab.texts(css("small"))[0] == "Best: 7 of 12"
}

// A tab that's frozen in the background doesn't hear what other tabs save.
test "a worse ride leaves alone a best score that this tab hasn't heard of" {
  set_time_limit(120s)
  tab = start_ride()
  tab.store(:local, slot, `{"best_scores":{"thimble_lane":11}}`, is_heard: false)
  for _ in 0..30 { tab.press("space") }
  wait(8s)
  expect tab.texts(css("h1")) == ["1 of 12 pleased"] and tab.texts(css("dd")).last() == "11"
  tab.reload()
  expect tab.texts(css("small"))[0] == "Best: 11 of 12"
}

test "a better ride replaces the best score of its own street, and no other" {
  set_time_limit(120s)
  tab = open_menu()
  tab.store(:local, slot, `{"best_scores":{"thimble_lane":7,"bobbin_bend":0}}`)
  tab.click("Ride Bobbin Bend")
  for _ in 0..42 { tab.press("space") }
  wait(8s)
  expect tab.texts(css("h1")) == ["1 of 18 pleased"]
  tab.reload()
  expect tab.texts(css("small"))[..2] == ["Best: 7 of 12", "Best: 1 of 18"]
}

test "leaving after a throw asks first, and the float waits for the answer" {
  tab = start_ride()
  tab.press("space")
  tab.press("space")
  tab.click("All streets")
  wait(2s)
  tab.click("Stay")
  expect progress(tab) == "0" and counts(tab)[1] == "14"
  wait(1s)
  expect progress(tab) == "3"

  tab.click("All streets")
  tab.click(role(:button, "Leave"))
  expect tab.texts(css("small"))[0] == "12 people, 15 favors"
}

test "keys don't reach the game from behind the question about leaving" {
  tab = start_ride()
  for _ in 0..3 { tab.press("space") }
  tab.click("All streets")
  tab.press("3")
  tab.press_in("Stay", "space")
  expect tab.is_visible("Throw") and counts(tab)[1] == "14"
  expect tab.texts(css("[aria-pressed=true]")) == ["Toss"]
}

test "the browser asks before a reload only while that would lose a ride's throws" {
  set_time_limit(120s)
  tab = start_ride()
  tab.reload()
  expect tab.browser_messages() == []

  tab.click("Ride Thimble Lane")
  for _ in 0..2 { tab.press("space") }
  tab.reload()
  expect tab.browser_messages() == ["Leave site?"]

  // The menu's own throws are nobody's loss, and by the picture the score has been saved.
  wait(3s)
  tab.reload()
  tab.click("Ride Thimble Lane")
  for _ in 0..30 { tab.press("space") }
  wait(8s)
  expect tab.is_visible("Who got what")
  tab.reload()
  expect tab.browser_messages() == ["Leave site?"]
}
