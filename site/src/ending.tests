// What's in view when the ending opens.
import test_tabs { BoundingBox, BrowserTab, becomes_true, css, wait }
import ./player { is_inside, open_menu, ride }
import ./routes { Route }

with test_tabs

const picture = css("#portrait")
const score = css(".verdict h1")

fn window_of(width: Int, height: Int) -> BoundingBox {
  BoundingBox { x: 0.0, y: 0.0, width: F64(width), height: F64(height) }
}

fn expect_reward_in_view(tab: BrowserTab, window: BoundingBox) {
  expect is_inside(tab.bounding_box(picture), window)
  expect is_inside(tab.bounding_box(score), window)
}

fn expect_space_presses_nothing(tab: BrowserTab) {
  before = tab.screen()
  tab.press("space")
  expect tab.screen() == before and tab.downloads().is_empty()
}

fn expect_buttons_within_reach(tab: BrowserTab, window: BoundingBox) {
  for i in 0..tab.count(css("button")) {
    tab.scroll_by(css("main"), 0.0, tab.bounding_boxes(css("button"))[i].y - 5.0)
    expect is_inside(tab.bounding_boxes(css("button"))[i], window)
  }
}

test "the ending opens on the whole picture and the score, after my ride and after hers" {
  set_time_limit(3m)
  route = each(Route.named(:thimble_lane), Route.named(:grand_parade), Route.numbered(999))
  (width, height) =
    each((667, 375), (740, 360), (800, 360), (844, 390), (932, 430), (360, 640), (1366, 650))
  window = window_of(width, height)
  tab = open_menu()
  tab.resize(width, height)
  ride(tab, route)
  wait(45s)
  expect tab.texts(score) == ["0 of {route.crowd_size()} pleased"]
  for is_back_from_watching in [false, true] {
    if is_back_from_watching {
      tab.click("Show me how")
      tab.click("Stop watching")
    }

    expect_reward_in_view(tab, window)
    expect_space_presses_nothing(tab)
    expect_buttons_within_reach(tab, window)
  }
}
