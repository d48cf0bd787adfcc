// "Show me how", as it's seen on the page.
import test_tabs { BrowserTab, css, role, wait }
import ./commentary
import ./helpers { grand_parade, pin_for, thimble_lane }
import ./planner
import ./player {
  caption, color_of, counts, empty_the_basket, is_at_ending, open_menu, pin_blue, progress, ride,
  scores_key, street, wait_for_ending,
}
import ./routes { Route }
import ./vector { up }

with test_tabs

fn is_stopped(tab: BrowserTab) -> Bool { tab.count(css(".stage.paused")) == 1 }

fn reach_ending(route: Route) -> BrowserTab {
  tab = open_menu()
  ride(tab, route)
  empty_the_basket(tab, route.favors())
  tab
}

fn wait_for_stop(tab: BrowserTab) {
  while not is_stopped(tab) { wait(250ms) }
}

// A throw's caption, and how many frames she was stopped for.
data Stop { caption: Text, frames: Int }

// Watches to the end. It gives each stop, the other captions, and the last that the scoreboard
// said.
fn watch(tab: BrowserTab) -> (List<Stop>, Set<Text>, List<Text>) {
  var stops = List<Stop>(), news = Set<Text>(), last = List<Text>()
  while not is_at_ending(tab) {
    words = caption(tab)
    if not is_stopped(tab) {
      news.add(words)
    } else if stops.last()?.caption == some(words) {
      stops[stops.size - 1].frames += 1
    } else {
      stops.push(Stop { caption: words, frames: 1 })
    }

    last = counts(tab)
    wait(250ms)
  }

  (stops, news, last)
}

fn planned_captions(route: Route) -> List<Text> {
  planner.plan(route).map(cue => commentary.announce(route.parade(), cue))
}

test "she pleases all of Thimble Lane, and then I'm back at my own ending" {
  set_time_limit(3m)
  tab = open_menu()
  tab.click("Ride Thimble Lane")
  wait_for_ending(tab, 32s)
  (ending, saved) = (tab.screen(), tab.stored(:local, scores_key))
  tab.click("Show me how")
  expect tab.is_visible("Watching") and counts(tab) == ["0 of 12", "15", "0", "0"]
  expect tab.texts(css(".controls button")) == ["Stop watching Esc", "Hold Space"]

  (stops, news, last) = watch(tab)
  expect stops == planned_captions(thimble_lane).map(words => Stop { caption: words, frames: 6 })
  expect stops[0].caption == "A toss for Robin." and news.has("Robin caught the red heart!")
  expect stops.any(stop => stop.caption == "A lob to draw Lofty Sam away from Wren.")
  expect last == ["12 of 12", "3", "12", "0"]

  expect tab.screen() == ending and tab.stored(:local, scores_key) == saved
  expect tab.texts(css("h1")) == ["0 of 12 pleased"] and tab.texts(css("dd"))[3..] == ["15", "0"]
}

test "she says what a throw is for until there's news of it, and never goes back to old news" {
  set_time_limit(3m)
  tab = reach_ending(thimble_lane)
  tab.click("Show me how")

  // Pip's news lasts under a tenth of a second.
  tab.set_frame_rate(20)
  var captions = List<Text>()
  while captions.size < 7 {
    if captions.last() != caption(tab) { captions.push(caption(tab)) }
    wait(50ms)
  }

  expect captions == [
    "The seamstress will stop to show you each throw.",
    "A toss for Robin.",
    "Robin caught the red heart!",
    "A toss for Pip.",
    "Pip caught the yellow star!",
    "A toss for Jules.",
    "Jules caught the teal fish!",
  ]
}

// Colors from all over the street, with the caption and the scoreboard.
fn snapshot(tab: BrowserTab) -> List<Text> {
  colors = List.filled_by(600, i => {
    player.hex(tab.color_at(street, F64(i % 30) * 30.0, F64(i / 30) * 22.0))
  })

  colors + counts(tab) + [caption(tab), progress(tab) else ""]
}

test "nothing moves her pin or throws for her, and Space holds her ride" {
  set_time_limit(5m)
  tab = reach_ending(grand_parade)
  tab.click("Show me how")
  wait_for_stop(tab)

  first = planner.plan(grand_parade)[0]
  seconds = F64(first.tick) / 120.0
  pin = pin_for(grand_parade.street(), seconds, first.throw)
  expect color_of(tab, seconds, pin + up(0.75), route: grand_parade) == pin_blue

  before = snapshot(tab)
  tab.point_at(street, 300.0, 300.0)
  tab.pointer_down()
  tab.point_at(street, 500.0, 100.0)
  tab.pointer_up()
  for key in ["left", "up", "up", "right", "right", "down", "1", "3"] { tab.press(key) }
  wait(250ms)
  expect snapshot(tab) == before

  tab.press("space")
  wait(10s)
  expect snapshot(tab) == before and tab.is_visible("Go on") and not tab.is_visible("Hold")

  tab.press("space")
  (stops, _, last) = watch(tab)
  expect stops.map(stop => stop.caption) == planned_captions(grand_parade)
  expect last == ["29 of 29", "1", "29", "0"]
}

test "Hold and the help each stop a favor in the air, and closing the help doesn't undo Hold" {
  set_time_limit(3m)
  tab = reach_ending(thimble_lane)
  tab.click("Show me how")
  wait_for_stop(tab)
  wait(1750ms)
  before = snapshot(tab)
  expect counts(tab) == ["0 of 12", "14", "0", "0"]

  tab.press("?")
  wait(2s)
  tab.press("escape")
  expect snapshot(tab) == before
  tab.click("Hold")
  tab.press("?")
  tab.click("Got it")
  wait(2s)
  expect snapshot(tab) == before

  tab.click("Go on")
  wait(1s)
  expect counts(tab)[0] == "1 of 12"
}

test "every way of stopping leaves my ending and my best alone, and asks nothing" {
  set_time_limit(3m)
  tab = reach_ending(grand_parade)
  (ending, saved) = (tab.screen(), tab.stored(:local, scores_key))
  for way in ["escape", "click", "double click", "tab and space", "All streets"] {
    tab.click("Show me how")
    expect counts(tab) == ["0 of 29", "30", "0", "0"] and tab.is_visible("Hold")
    while counts(tab)[0] == "0 of 29" { wait(250ms) }
    tab.press("space")
    match way {
      "escape" => tab.press("escape")
      "click" => tab.click("Stop watching")
      "double click" => tab.double_click("Stop watching")
      "tab and space" => for key in ["shift+tab", "space"] { tab.press(key) }
      else => tab.click("All streets")
    }

    if way != "All streets" { expect tab.screen() == ending }
  }

  expect tab.is_visible("Ride Grand Parade") and tab.stored(:local, scores_key) == saved
  tab.click("Ride Grand Parade")
  expect not tab.is_visible("Watching") and tab.is_visible("Pause and aim")
}
