// What the page tests have in common.
import test_tabs { BoundingBox, BrowserTab, TestColor, becomes_true, css, open_blank_tab, role }
import ./camera { Camera, Flat }
import ./flight { Arc, Throw }
import ./helpers { number_of, pin_for, thimble_lane }
import ./routes { Route }
import ./vector { Vector }

pub const street = css(".street")
pub const pin_blue = "#1f6fe0"

// Where the best scores are saved. It isn't taken from records.stet, so that a change there, which
// would lose them, fails the tests.
pub const scores_key = "throws-from-the-float"

// Thimble Lane starts with 22 m of straight, so after t seconds the seamstress is at x = 1.9t -
// 0.9.
pub fn start_ride(has_touch: Bool = false) -> BrowserTab {
  tab = open_menu(has_touch: has_touch)
  tab.click("Ride Thimble Lane")
  tab
}

// Tabs share what they save, unless they name different browsers.
pub fn open_menu(
  has_touch: Bool = false,
  browser: Str = "tab",
  width: Int = 900,
  height: Int = 600,
) -> BrowserTab {
  tab = open_blank_tab(browser: browser)
  if has_touch { tab.add_touch_screen() }
  tab.resize(width, height)
  tab.set_frame_rate(4)
  tab.visit("/")
  tab
}

// Gives what the tab was showing, and leaves the sound on for the next one.
pub fn read_and_close(tab: BrowserTab) -> Text {
  screen = tab.screen()
  tab.store(:local, "throws-from-the-float-muted", none)
  tab.close()
  screen
}

pub const number_field = "Street number"

pub fn ride_number(tab: BrowserTab, typed: Str) {
  tab.type(number_field, typed)
  tab.press("enter")
}

pub fn ride(tab: BrowserTab, route: Route) {
  match route {
    :named(named) => tab.click("Ride {named.title}")
    :numbered(number) => ride_number(tab, "{number}")
  }
}

// Throws this many favors at once, each at wherever the pin starts.
pub fn throw_many(tab: BrowserTab, favors: Int) {
  for _ in 0..2 * favors { tab.press("space") }
}

pub fn is_at_ending(tab: BrowserTab) -> Bool { tab.is_visible("Who got what") }

pub fn wait_for_ending(tab: BrowserTab, within: Duration) {
  expect becomes_true(within, () => is_at_ending(tab))
}

// An empty basket hurries the float to the ending.
pub fn empty_the_basket(tab: BrowserTab, favors: Int, within: Duration = 12s) {
  throw_many(tab, favors)
  wait_for_ending(tab, within)
}

// Paused, with one favor thrown, so that "All streets" has a question to ask.
pub fn pause_after_a_throw(has_touch: Bool = false) -> BrowserTab {
  tab = start_ride(has_touch: has_touch)
  throw_many(tab, 1)
  tab.press("space")
  tab
}

// The figures for pleased, in the basket, caught and dropped.
pub fn counts(tab: BrowserTab) -> List<Text> { tab.texts(css(".counts dd")) }

pub fn progress(tab: BrowserTab) -> Text? { tab.attribute(css(".ribbon"), "aria-valuenow") }

pub fn caption(tab: BrowserTab) -> Text { tab.texts(role(:status)).join("") }

pub fn chosen_arc(tab: BrowserTab) -> Text { tab.texts(css("[aria-pressed=true]")).join("") }

pub fn window_of(width: Int, height: Int) -> BoundingBox {
  BoundingBox { x: 0.0, y: 0.0, width: F64(width), height: F64(height) }
}

pub fn is_inside(inner: BoundingBox, outer: BoundingBox) -> Bool {
  inner.x >= outer.x
    and inner.x + inner.width <= outer.x + outer.width
    and inner.y >= outer.y
    and inner.y + inner.height <= outer.y + outer.height
}

// Where a point of the street is on the canvas, this long into the ride.
pub fn pixel_of(tab: BrowserTab, seconds: F64, point: Vector, route: Route = thimble_lane) -> Flat {
  box = tab.bounding_box(street)
  Camera.following(route.parade().street, seconds, box.width, box.height).pixel_of(point)
}

pub fn color_of(tab: BrowserTab, seconds: F64, point: Vector, route: Route = thimble_lane) -> Text {
  pixel = pixel_of(tab, seconds, point, route: route)
  hex(tab.color_at(street, pixel.x, pixel.y))
}

pub fn hex(color: TestColor) -> Text { "#{color.r.hex(2)}{color.g.hex(2)}{color.b.hex(2)}" }

pub fn point_at(tab: BrowserTab, seconds: F64, point: Vector, route: Route = thimble_lane) {
  pixel = pixel_of(tab, seconds, point, route: route)
  tab.point_at(street, pixel.x, pixel.y)
}

// Presses on the street, which pauses the ride and puts the pin there.
pub fn pin(tab: BrowserTab, seconds: F64, x: F64, y: F64, route: Route = thimble_lane) {
  point_at(tab, seconds, Vector { x, y }, route: route)
  tab.pointer_down()
  tab.pointer_up()
}

// Pauses the ride, and sets this throw's pin and arc.
pub fn set_throw(tab: BrowserTab, seconds: F64, throw: Throw, route: Route = thimble_lane) {
  point = pin_for(route.street(), seconds, throw)
  pin(tab, seconds, point.x, point.y, route: route)
  tab.press("{Int(throw.arc) + 1}")
}

const lane = thimble_lane.parade()

pub fn home_of(name: Str) -> Vector { lane.crowd[number_of(lane, name)].home }

// The spot that's this many meters before someone's place, along Thimble Lane.
pub fn before(name: Str, meters: F64) -> Vector {
  place = thimble_lane.places()[number_of(lane, name)]
  lane.street.pose_at(place.along - meters).offset(right: place.side)
}

// The spot that's this many meters past someone's place, as the seamstress sees it then.
pub fn past(name: Str, seconds: F64, meters: F64) -> Vector {
  outward = home_of(name) - lane.street.hand_at(seconds).on_ground()
  home_of(name) + outward.with_length(meters)
}

// Sets a throw to land on this spot of Thimble Lane, allowing for the float's motion.
pub fn aim_at(tab: BrowserTab, seconds: F64, target: Vector, arc: Arc) {
  set_throw(tab, seconds, Throw.landing_on(target, lane.street, seconds, arc))
}

pub fn throw_at(tab: BrowserTab, seconds: F64, target: Vector, arc: Arc) {
  aim_at(tab, seconds, target, arc)
  tab.press("space")
}

// Tosses a favor to land just past this person on Thimble Lane.
pub fn toss_to(tab: BrowserTab, seconds: F64, name: Str) {
  throw_at(tab, seconds, past(name, seconds, 0.4), :toss)
}
