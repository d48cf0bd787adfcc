// How a ride is laid out in a small window.
import test_tabs { BoundingBox, BrowserTab, becomes_true, css, wait }
import ./art/head
import ./commentary
import ./flight { Throw }
import ./helpers { all_routes, named_routes, number_of }
import ./planner
import ./player {
  color_of, empty_the_basket, is_inside, number_field, open_menu, pin, pixel_of, ride, scores_key,
  set_throw, start_ride, street, window_of,
}
import ./routes { Route }
import ./vector { Vector }

with test_tabs

const phones = [(667, 375), (740, 360), (800, 360), (360, 640)]
const words = css(".caption span")

fn expect_caption_clear_of_street(tab: BrowserTab) {
  expect is_inside(tab.bounding_box(words), tab.bounding_box(css(".caption")))
  expect not tab.bounding_box(css(".caption")).overlaps(tab.bounding_box(street))
}

// Their face shows on the canvas, though the guide's rings and thread may cross some of it.
fn can_see(tab: BrowserTab, route: Route, seconds: F64, name: Str) -> Bool {
  parade = route.parade()
  (crowd, person) = (parade.crowd, number_of(parade, name))
  skin = head.look_of(name, crowd[person].build, person).skin
  face = List.filled_by(20, i => Vector { x: F64(i % 5 - 2) * 0.07, z: 0.1 + F64(i / 5) * 0.06 })
  face.any(spot => color_of(tab, seconds, crowd[person].shoulders() + spot, route: route) == skin)
}

test "on a phone, the warning about Lofty Sam and Wren hides neither of them" {
  set_time_limit(120s)
  tab = start_ride()
  wait(14s)
  tab.press("space")
  for (width, height) in phones {
    tab.resize(width, height, pixel_ratio: 2.0)
    wait(250ms)
    expect tab.texts(words)[0].ends_with("Lob a decoy a few steps to one side first.")
    expect_caption_clear_of_street(tab)
    expect tab.bounding_box(street).height >= 230.0
    for name in ["Lofty Sam", "Wren"] { expect can_see(tab, :named(:thimble_lane), 14.0, name) }
  }
}

test "on a phone, the caption is clear of Yuki at Bobbin Bend" {
  set_time_limit(120s)
  tab = open_menu()
  tab.resize(800, 360, pixel_ratio: 2.0)
  tab.click("Ride Bobbin Bend")
  wait(26500ms)
  tab.press("space")
  wait(250ms)
  expect_caption_clear_of_street(tab)
  expect can_see(tab, :named(:bobbin_bend), 26.5, "Yuki")
}

test "on a phone, the street stays put as the caption changes and empties" {
  set_time_limit(120s)
  (width, height) = phones[each(0..4)]
  tab = start_ride()
  tab.resize(width, height)
  box = tab.bounding_box(street)
  pin(tab, 0.0, 0.0, 3.0)
  expect tab.has_text(words, "Drag the blue pin") and tab.bounding_box(street) == box
  tab.click("Throw")
  wait(2s)
  expect tab.has_text(words, "fell to the ground") and tab.bounding_box(street) == box
  wait(3s)
  expect tab.count(words) == 0 and tab.bounding_box(street) == box
}

// A pause on some street, with a toss set to land at a child's feet.
data Scene { route: Route, seconds: F64, plan: Throw, caption: Text }

// Advice that follows news of a bend and a bump is longer than any other caption.
fn find_wordiest(routes: [Route]) -> Scene {
  var scenes = List<Scene>()
  for route in routes {
    var parade = route.parade()
    while parade.can_throw() {
      seconds = parade.now()
      is_on_a_bump = commentary.motion(parade.street, seconds).contains("bump")
      for child in parade.children() {
        plan = Throw.landing_on(parade.crowd[child].home, parade.street, seconds, :toss)
        if not is_on_a_bump or plan.aim.length() > 9.0 { continue }
        scenes.push(Scene { route, seconds, plan, caption: commentary.while_aiming(parade, plan) })
      }

      for _ in 0..30 { parade.tick() }
    }
  }

  scenes.max_by(scene => scene.caption.size) else panic("no child near a bump")
}

const wordiest_number = Route.numbered(637)

fn show_longest_caption(routes: [Route], has_touch: Bool) -> BrowserTab {
  scene = find_wordiest(routes)
  tab = open_menu(has_touch: has_touch)
  ride(tab, scene.route)
  wait(Duration.from_ms((scene.seconds * 1000.0).round().to_int_clamped()))
  set_throw(tab, scene.seconds, scene.plan, route: scene.route)
  expect tab.texts(words) == [scene.caption]
  tab
}

fn expect_apart_in_window(parts: [BoundingBox], width: Int, height: Int) {
  for i, part in parts {
    expect is_inside(part, window_of(width, height))
    expect not parts[..i].any(other => other.overlaps(part))
  }
}

// Each part of a ride is wholly in the window, and none lies on another.
fn expect_everything_shows(tab: BrowserTab, width: Int, height: Int) {
  parts = tab.bounding_boxes(css(".street, .caption, .ribbon, .counts div, button"))
  expect parts.size == 15
  expect_apart_in_window(parts, width, height)
  expect_caption_clear_of_street(tab)
  expect not tab.overflows_horizontally(css("html, .caption, .counts div, button"))
  expect tab.bounding_box(css(".ribbon")).width >= 100.0
  scoreboard = tab.bounding_box(css(".scoreboard"))
  expect tab.bounding_boxes(css(".bead")).all(bead => is_inside(bead, scoreboard))
  for button in tab.bounding_boxes(css(".controls button")) {
    expect button.width >= 40.0 and button.height >= 40.0
  }
}

test "in any small window, the longest caption and all the rest show whole beside the street" {
  set_time_limit(120s)

  // Stet's look makes buttons larger on a touch screen.
  routes: List<Route> = if each(false, true) { [wordiest_number] } else { named_routes }
  tab = show_longest_caption(routes, has_touch: each(false, true))
  for (width, height) in phones {
    tab.resize(width, height)
    expect_everything_shows(tab, width, height)
    expect tab.bounding_box(street).height >= 230.0
  }

  // These are on both sides of each size at which the layout changes.
  for width in [320, 440, 441, 559, 560, 640, 641, 700, 701, 760, 761, 900, 901, 1400] {
    for height in [320, 500, 501] {
      if width > 700 and height > 500 { continue }
      tab.resize(width, height)
      expect_everything_shows(tab, width, height)
    }
  }
}

test "in a larger window, the caption lies on the street and takes no room from it" {
  tab = start_ride()
  for (width, height) in [(701, 501), (1280, 800)] {
    tab.resize(width, height)
    [above, box, below] = [css(".scoreboard"), street, css(".controls")].map(
      part => tab.bounding_box(part)
    ) else panic("three parts")
    expect box.y == above.height and box.y + box.height == below.y
    expect is_inside(tab.bounding_box(words), box)
  }
}

test "on a phone, all five cards show whole without scrolling" {
  set_time_limit(120s)
  tab = open_menu(has_touch: each(false, true))
  scores = `"thimble_lane":12,"bobbin_bend":18,"cobble_hill":22,"grand_parade":29,"999":23`
  for saved in ["", scores] {
    tab.store(:local, scores_key, "\{\"best_scores\":\{{saved}}}")
    for (width, height) in phones {
      tab.resize(width, height)
      for typed in ["999", "998", "abc"] {
        tab.type(number_field, typed)
        parts = tab.bounding_boxes(css(".menu header, .street-card"))
        expect parts.size == 6
        expect_apart_in_window(parts, width, height)
        expect not tab.overflows_horizontally(css(".menu, .street-card"))
      }
    }
  }
}

test "while watching on a phone, the street, the longest caption and both buttons show whole" {
  set_time_limit(3m)
  (route, has_touch) = each(
    (Route.numbered(999), false),
    (Route.numbered(999), true),
    (Route.named(:grand_parade), true),
  )
  tab = open_menu(has_touch: has_touch)
  ride(tab, route)
  empty_the_basket(tab, route.favors())
  tab.click("Show me how")
  captions = planner.plan(route).map(cue => commentary.announce(route.parade(), cue))
  longest = captions.max_by(caption => caption.size) else panic("no throws")
  expect becomes_true(90s, () => tab.texts(words) == [longest])

  for (width, height) in phones {
    tab.resize(width, height)
    for _ in ["Hold", "Go on"] {
      parts = tab.bounding_boxes(css(".street, .caption, .ribbon, .counts div, hgroup, button"))
      expect parts.size == 13 and tab.is_visible("Watching")
      expect_apart_in_window(parts, width, height)
      expect_caption_clear_of_street(tab)
      expect not tab.overflows_horizontally(css("html, .caption, hgroup, button"))
      expect tab.bounding_box(street).height >= 230.0
      expect tab.bounding_boxes(css(".controls button")).all(button => button.height >= 40.0)
      tab.press("space")
    }
  }
}

test "no numbered street can have a longer caption than the one that the strip is tested with" {
  for route in all_routes[4..] {
    expect route.places().all(it => it.name.size <= (if it.build == :child { 6 } else { 12 }))
  }

  motion =
    "The float is doing 3.0 m/s round a right bend, and dropping off a bump, so throws fall short."
  advice = " will grab what's meant for . Lob a decoy a few steps to one side first."
  expect find_wordiest([wordiest_number]).caption.size == motion.size + 1 + advice.size + 12 + 6
}
