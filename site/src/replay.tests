// The seamstress's throws, made again by a player with a mouse.
import test_tabs { BrowserTab, css, open_blank_tab, wait }
import ./planner { Cue }
import ./player {
  empty_the_basket, number_field, open_menu, pixel_of, ride, scores_key, set_throw, street,
  wait_for_ending,
}
import ./routes { Route }

with test_tabs

// Makes these throws from the start of a ride, and waits for its ending.
fn play(tab: BrowserTab, route: Route, cues: [Cue]) {
  var tick = 0
  for cue in cues {
    wait(1s * (cue.tick - tick) / 120)
    tick = cue.tick
    set_throw(tab, F64(tick) / 120.0, cue.throw, route: route)
    tab.press("space")
  }

  wait_for_ending(tab, 45s)
}

test "her throws win gold on Streets 1 and 3, and each number keeps its own best" {
  set_time_limit(5m)
  tab = open_menu()
  tab.store(:local, scores_key, `{"best_scores":{"thimble_lane":9}}`)
  for (number, throws, verdict) in [
    (1, 15, "15 of 15"), (3, 15, "15 of 15"), (2, 1, "1 of 12"), (2, 0, "0 of 12"),
  ] {
    route = Route.numbered(number)
    ride(tab, route)
    play(tab, route, planner.plan(route)[..throws])
    expect tab.texts(css("h1")) == ["{verdict} pleased"]
    tab.click("All streets")
  }

  tab.reload()
  expect tab.texts(css("small"))[0] == "Best: 9 of 12" and tab.count(css(".rosette-silver")) == 1
  expect tab.value(number_field) == "2" and tab.texts(css("small"))[4] == "Best: 1 of 12"
  tab.type(number_field, "3")
  expect tab.count(css(".numbered .rosette-gold")) == 1
  tab.type(number_field, "4")
  expect tab.texts(css("small"))[4] == "13 people, 16 favors"
}

// Where each person is along the ribbon, their build and their side.
fn beads(tab: BrowserTab) -> List<Text?> {
  List
    .filled_by(tab.count(css(".bead")), i => css(".bead:nth-child({i + 1})"))
    .flat_map(bead => [tab.attribute(bead, "style"), tab.attribute(bead, "class")])
}

test "Street 412 is the same on a laptop, and on a phone that comes to it from Street 411" {
  set_time_limit(5m)
  route = Route.numbered(412)
  laptop = open_menu(browser: "laptop", width: 1280, height: 800)
  ride(laptop, route)
  crowd = beads(laptop)
  play(laptop, route, planner.plan(route))
  expect laptop.texts(css("h1")) == ["21 of 21 pleased"]
  roll = laptop.texts(css("li"))
  laptop.close()

  phone = open_menu(browser: "phone", width: 360, height: 640)
  ride(phone, :numbered(411))
  expect beads(phone) != crowd
  empty_the_basket(phone, Route.numbered(411).favors())
  phone.click("On to Street 412")
  expect beads(phone) == crowd
  play(phone, route, planner.plan(route))
  expect phone.texts(css("li")) == roll
}
