// How a ride is laid out in a small window.
import test_tabs { BoundingBox, BrowserTab, css, wait }
import ./player { color_of, open_menu, pin, pixel_of, start_ride, street }
import ./routes { Route }
import ./vector { Vector }

with test_tabs

const phones = [(667, 375), (740, 360), (800, 360), (360, 640)]
const words = css(".caption span")

fn is_inside(inner: BoundingBox, outer: BoundingBox) -> Bool {
  inner.x >= outer.x
    and inner.x + inner.width <= outer.x + outer.width
    and inner.y >= outer.y
    and inner.y + inner.height <= outer.y + outer.height
}

fn expect_caption_clear_of_street(tab: BrowserTab) {
  expect is_inside(tab.bounding_box(words), tab.bounding_box(css(".caption")))
  expect not tab.bounding_box(css(".caption")).overlaps(tab.bounding_box(street))
}

// They're in the frame from head to foot, and their shoes are where they should be.
fn can_see(tab: BrowserTab, route: Route, seconds: F64, name: Str) -> Bool {
  person = route.parade().crowd.first_where(it => it.name == name) else panic("no {name}")
  head = pixel_of(tab, seconds, person.home + Vector { z: person.build.height() }, route: route)
  shoe = color_of(tab, seconds, person.home + Vector { x: 0.14, z: 0.03 }, route: route)
  head.y >= 0.0 and shoe == "#3b2b3a"
}

test "on a phone, the warning about Lofty Sam and Wren hides neither of them" {
  set_time_limit(120s)
  tab = start_ride()
  wait(14s)
  tab.press("space")
  for (width, height) in phones {
    tab.resize(width, height, pixel_ratio: 2.0)
    wait(250ms)
    expect tab.texts(words)[0].ends_with("Lob a decoy a few steps to one side first.")
    expect_caption_clear_of_street(tab)
    expect tab.bounding_box(street).height >= 230.0
    for name in ["Lofty Sam", "Wren"] { expect can_see(tab, :thimble_lane, 14.0, name) }
  }
}

test "on a phone, the caption is clear of Yuki at Bobbin Bend" {
  set_time_limit(120s)
  tab = open_menu()
  tab.resize(800, 360, pixel_ratio: 2.0)
  tab.click("Ride Bobbin Bend")
  wait(26500ms)
  tab.press("space")
  wait(250ms)
  expect_caption_clear_of_street(tab)
  expect can_see(tab, :bobbin_bend, 26.5, "Yuki")
}

test "on a phone, the street stays put as the caption changes and empties" {
  set_time_limit(120s)
  (width, height) = phones[each(0..4)]
  tab = start_ride()
  tab.resize(width, height)
  box = tab.bounding_box(street)
  pin(tab, 0.0, 0.0, 3.0)
  expect tab.has_text(words, "Drag the blue pin") and tab.bounding_box(street) == box
  tab.click("Throw")
  wait(2s)
  expect tab.has_text(words, "fell to the ground") and tab.bounding_box(street) == box
  wait(3s)
  expect tab.count(words) == 0 and tab.bounding_box(street) == box
}
