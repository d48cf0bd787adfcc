import test_tabs { BrowserTab, css, role, wait }
import ./numbered
import ./player {
  chosen_arc, counts, empty_the_basket, hex, number_field, open_menu, pause_after_a_throw, progress,
  ride_number, scores_key, start_ride, street, throw_many,
}

with test_tabs

test "the menu lists the streets, and its own parade is no part of the player's" {
  tab = open_menu()
  expect tab.texts(css("small")) == [
    "12 people, 15 favors",
    "18 people, 21 favors",
    "22 people, 24 favors",
    "29 people, 30 favors",
    "15 people, 18 favors",
  ]

  wait(3s)
  tab.click("Ride Grand Parade")
  expect counts(tab) == ["0 of 29", "30", "0", "0"] and progress(tab) == "0"
  expect tab.stored(:local, scores_key) is none
}

fn colors_across(tab: BrowserTab) -> List<Text> {
  List.filled_by(20, i => hex(tab.color_at(street, 20.0 + F64(i) * 44.0, 330.0)))
}

test "the menu's parade rolls on, unless the player has asked for reduced motion" {
  is_reduced = each(false, true)
  tab = open_menu()
  tab.set_reduced_motion(is_reduced)
  wait(250ms)
  before = colors_across(tab)
  wait(2s)
  expect (colors_across(tab) == before) == is_reduced
}

test "the menu's parade starts again once it's over, and no score is saved" {
  set_time_limit(120s)
  tab = open_menu()
  wait(1s)
  early = colors_across(tab)

  // From 2.5 seconds in, the 98 meters take 30.17 more, which is 121 frames.
  wait(30s)
  expect colors_across(tab) != early
  wait(250ms)
  expect colors_across(tab) == early and tab.stored(:local, scores_key) is none
}

test "Space starts the first street, and doesn't also pause it" {
  tab = open_menu()
  tab.press("space")
  expect tab.texts(css("h1")) == ["Thimble Lane"] and tab.is_visible("Pause and aim")
}

test "saved scores show their rosettes, and one that's impossible is ignored" {
  tab = open_menu()
  tab.store(
    :local,
    scores_key,
    `{"best_scores":{"thimble_lane":12,"bobbin_bend":9,"cobble_hill":23}}`,
  )
  tab.reload()
  expect tab.texts(css("small"))[..3] == ["Best: 12 of 12", "Best: 9 of 18", "22 people, 24 favors"]
  expect tab.count(css(".rosette-gold")) == 1 and tab.count(css(".rosette-bronze")) == 1
  expect tab.is_focused("Ride Cobble Hill")
}

test "a damaged save shows no best scores, and gives no notice" {
  damaged =
    each(`{"best_scores":{"thimble_lane":12,`, `{"best_scores":{"thimble_lane":12,"1":1.5}}`)
  tab = open_menu()
  with_no_save = tab.screen()
  tab.store(:local, scores_key, damaged)
  tab.reload()
  expect tab.screen() == with_no_save
}

test "a worse ride leaves the best score alone" {
  set_time_limit(120s)
  tab = start_ride()
  tab.store(:local, scores_key, `{"best_scores":{"thimble_lane":7}}`)
  empty_the_basket(tab, 15, within: 8s)

  // From the start of the street, only Robin is in range.
  expect tab.texts(css("h1")) == ["1 of 12 pleased"] and tab.texts(css("dd")).last() == "7"
  tab.click("All streets")
  expect tab.texts(css("small"))[0] == "Best: 7 of 12"
}

// A tab that's frozen in the background doesn't hear what other tabs save.
test "a worse ride leaves alone a best score that this tab hasn't heard of" {
  set_time_limit(120s)
  tab = start_ride()
  tab.store(:local, scores_key, `{"best_scores":{"thimble_lane":11}}`, is_heard: false)
  empty_the_basket(tab, 15, within: 8s)
  expect tab.texts(css("h1")) == ["1 of 12 pleased"] and tab.texts(css("dd")).last() == "11"
  tab.reload()
  expect tab.texts(css("small"))[0] == "Best: 11 of 12"
}

test "a better ride replaces the best score of its own street, and no other" {
  set_time_limit(120s)
  tab = open_menu()
  tab.store(:local, scores_key, `{"best_scores":{"thimble_lane":7,"bobbin_bend":0}}`)
  tab.click("Ride Bobbin Bend")
  empty_the_basket(tab, 21, within: 8s)
  expect tab.texts(css("h1")) == ["1 of 18 pleased"]
  tab.reload()
  expect tab.texts(css("small"))[..2] == ["Best: 7 of 12", "Best: 1 of 18"]
}

test "leaving after a throw asks first, and the float waits for the answer" {
  tab = start_ride()
  throw_many(tab, 1)
  tab.click("All streets")
  wait(2s)
  tab.click("Stay")
  expect progress(tab) == "0" and counts(tab)[1] == "14"
  wait(1s)
  expect progress(tab) == "3"

  tab.click("All streets")
  tab.click(role(:button, "Leave"))
  expect tab.texts(css("small"))[0] == "12 people, 15 favors"
}

test "keys don't reach the game from behind the question about leaving" {
  tab = pause_after_a_throw()
  tab.click("All streets")
  tab.press("3")
  tab.press_in("Stay", "space")
  expect tab.is_visible("Throw") and counts(tab)[1] == "14"
  expect chosen_arc(tab) == "Toss"
}

test "the browser asks before a reload only while that would lose a ride's throws" {
  set_time_limit(120s)
  tab = start_ride()
  tab.reload()
  expect tab.browser_messages() == []

  tab.click("Ride Thimble Lane")
  throw_many(tab, 1)
  tab.reload()
  expect tab.browser_messages() == ["Leave site?"]

  // The menu's own throws are nobody's loss, and by the picture the score has been saved.
  wait(3s)
  tab.reload()
  tab.click("Ride Thimble Lane")
  empty_the_basket(tab, 15, within: 8s)
  tab.reload()
  expect tab.browser_messages() == ["Leave site?"]
}

const refusal = "Pick a number from 1 to 999."

fn fifth_card(tab: BrowserTab) -> List<Text> { tab.texts(css(".numbered :is(strong, small)")) }

test "anything but a number from 1 to 999 is refused, and 007 is Street 7" {
  tab = open_menu()
  expect tab.value(number_field) == "1" and not tab.is_visible(refusal)
  for typed in ["", "0", "1000", "2.5", "-3", "1e2", "abc"] {
    ride_number(tab, typed)
    tab.click("Ride")
    expect fifth_card(tab) == [refusal] and tab.is_visible("Ride Thimble Lane")
  }

  ride_number(tab, " 007 ")
  expect tab.texts(css("h1")) == ["Street 7"] and counts(tab) == ["0 of 15", "18", "0", "0"]
  tab.press("space")
  expect tab.has_text(role(:status), "The float is doing 2.0 m/s.")
}

test "the fifth card describes the street that's typed, and Ride starts it" {
  tab = open_menu()
  for (number, people, favors) in [
    (99, 13, 16), (100, 17, 19), (499, 18, 20), (500, 29, 30), (999, 23, 24),
  ] {
    tab.type(number_field, "{number}")
    expect fifth_card(tab) == ["Street {number}", "{people} people, {favors} favors"]
    expect tab.has_text(css(".numbered .blurb"), "top hats.")
    tab.click("Ride")
    expect counts(tab) == ["0 of {people}", "{favors}", "0", "0"]
    tab.click("All streets")
  }
}

test "each number has its own best score, and the field starts at the lowest without a gold" {
  tab = open_menu()
  tab.store(:local, scores_key, `{"best_scores":{"thimble_lane":9,"1":15,"2":1,"3":15,"4":14}}`)
  tab.reload()
  expect tab.texts(css("small"))[0] == "Best: 9 of 12" and tab.count(css(".rosette-silver")) == 1
  expect tab.value(number_field) == "2" and fifth_card(tab) == ["Street 2", "Best: 1 of 12"]
  expect tab.count(css(".rosette-gold")) == 0
  tab.type(number_field, "3")
  expect tab.count(css(".numbered .rosette-gold")) == 1

  // Street 4 couldn't have given that score.
  tab.type(number_field, "4")
  expect fifth_card(tab) == ["Street 4", "13 people, 16 favors"]
  expect tab.count(css(".numbered .rosette")) == 0
}

test "the field starts at 999 if only that lacks a gold, and at 1 if none does" {
  (golds, start) = each((998, "999"), (999, "1"))
  scores = List.filled_by(golds, i => "\"{i + 1}\":{numbered.crowd_size(i + 1)}").join(",")
  tab = open_menu()
  tab.store(:local, scores_key, "\{\"best_scores\":\{{scores}}}")
  tab.reload()
  expect tab.value(number_field) == start
}

test "Grand Parade leads on to Street 1, and Street 998 to 999, which is the last" {
  set_time_limit(120s)
  tab = open_menu()
  tab.click("Ride Grand Parade")
  empty_the_basket(tab, 30)
  tab.click("On to Street 1")
  expect tab.texts(css("h1")) == ["Street 1"]
  tab.click("All streets")

  ride_number(tab, "998")
  empty_the_basket(tab, 25)
  tab.click("On to Street 999")
  empty_the_basket(tab, 24)
  expect not tab.screen().contains("On to") and tab.is_visible("Ride again")
}
