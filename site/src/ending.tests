// What's in view when the ending opens.
import test_tabs { BoundingBox, BrowserTab, becomes_true, css, wait }
import ./helpers { all_routes }
import ./player { empty_the_basket, is_inside, open_menu, ride, wait_for_ending, window_of }
import ./routes { Route }
import ./seating

with test_tabs

const picture = css("#portrait")
const score = css(".verdict h1")

fn expect_reward_in_view(tab: BrowserTab, window: BoundingBox) {
  expect is_inside(tab.bounding_box(picture), window)
  expect is_inside(tab.bounding_box(score), window)
}

fn expect_space_presses_nothing(tab: BrowserTab) {
  before = tab.screen()
  tab.press("space")
  expect tab.screen() == before and tab.downloads().is_empty()
}

fn expect_buttons_within_reach(tab: BrowserTab, window: BoundingBox) {
  for i in 0..tab.count(css("button")) {
    tab.scroll_by(css("main"), 0.0, tab.bounding_boxes(css("button"))[i].y - 5.0)
    expect is_inside(tab.bounding_boxes(css("button"))[i], window)
  }
}

test "the ending opens on the whole picture and the score, after my ride and after hers" {
  set_time_limit(3m)
  route = each(Route.named(:thimble_lane), Route.named(:grand_parade), Route.numbered(999))
  (width, height) =
    each((667, 375), (740, 360), (800, 360), (844, 390), (932, 430), (360, 640), (1366, 650))
  window = window_of(width, height)
  tab = open_menu()
  tab.resize(width, height)
  ride(tab, route)
  wait_for_ending(tab, 45s)
  expect tab.texts(score) == ["0 of {route.crowd_size()} pleased"]
  for is_back_from_watching in [false, true] {
    if is_back_from_watching {
      tab.click("Show me how")
      tab.click("Stop watching")
    }

    expect_reward_in_view(tab, window)
    expect_space_presses_nothing(tab)
    expect_buttons_within_reach(tab, window)
  }
}

// The picture's height, as a share of its width.
fn shape_of(route: Route) -> F64 {
  size = seating.arrange(route.parade().crowd).size
  size.y / size.x
}

// From the smallest phone's window, less its browser's bars, to a laptop's. They're on both sides
// of each size at which the layout changes.
const widths = [320, 360, 430, 480, 568, 667, 768, 860, 861, 932, 1024, 1366, 1920]
const heights = [240, 280, 320, 360, 430, 500, 560, 661, 662, 768, 932, 1180]

test "in any window, the widest picture and the tallest show whole and in shape, beside the score" {
  set_time_limit(3m)
  route = each(all_routes.min_by(shape_of), all_routes.max_by(shape_of)) else panic("no streets")
  tab = open_menu(has_touch: each(false, true))
  tab.set_reduced_motion(true)
  ride(tab, route)
  empty_the_basket(tab, route.favors())
  for width in widths {
    for height in heights {
      if width < 480 and height < 430 { continue }
      tab.resize(width, height)
      expect_reward_in_view(tab, window_of(width, height))
      expect not tab.overflows_horizontally(css("html, .verdict button"))

      // It isn't made to fit by being squeezed, or by being tiny.
      box = tab.bounding_box(picture)
      expect (box.height - box.width * shape_of(route)).abs() < 2.0
      expect box.width >= 0.4 * F64(width) or box.height >= 0.55 * F64(height)
      expect not box.overlaps(tab.bounding_box(css(".verdict")))
    }
  }
}

test "a stray Space leaves the picture in view" {
  set_time_limit(120s)
  tab = open_menu()
  tab.set_reduced_motion(true)
  ride(tab, :named(:thimble_lane))
  empty_the_basket(tab, 15)
  before = tab.bounding_box(picture)
  for _ in 0..20 {
    tab.press("space")
    expect tab.bounding_box(picture) == before
  }
}

test "a double click on Stop watching doesn't go on to enlarge the picture that opens under it" {
  set_time_limit(120s)
  tab = open_menu()
  tab.resize(740, 360)
  ride(tab, :named(:thimble_lane))
  empty_the_basket(tab, 15)
  ending = tab.screen()
  tab.click("Show me how")
  button = tab.bounding_box("Stop watching")
  tab.double_click("Stop watching")
  expect tab.screen() == ending and tab.bounding_box(picture).overlaps(button)
}
