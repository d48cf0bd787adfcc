import test_tabs { css, wait }
import ./player { caption, empty_the_basket, open_menu, progress, start_ride, street }

with test_tabs

test "README.md's first catch works, early or late in its six seconds" {
  set_time_limit(120s)
  tab = start_ride()
  wait(each(0s, 3s, 6s))
  tab.press("space")
  for _ in 0..8 { tab.press("left") }
  tab.press("space")
  wait(1250ms)
  expect caption(tab) == "Robin caught the red heart!"
}

test "every screen fits a small phone" {
  set_time_limit(120s)
  tab = open_menu(has_touch: true)
  tab.resize(340, 640)
  expect not tab.overflows_horizontally(css(".menu"))

  tab.tap("Ride Thimble Lane")
  tab.tap(street)
  throw = tab.bounding_box("Throw")
  expect throw.y + throw.height <= 640.0 and tab.bounding_box(street).height > 340.0
  expect not tab.overflows_horizontally(css("html"))

  tab.press("space")
  empty_the_basket(tab, 14, within: 8s)
  expect not tab.overflows_horizontally(css("html"))
}

test "a minute in a hidden tab counts as one frame" {
  tab = start_ride()
  tab.hide()
  wait(1m)
  tab.show()
  wait(250ms)

  // Two frames make half a second, and 0.95 m of the 60.
  expect progress(tab) == "2"
}

test "clicking and typing at random breaks nothing" {
  set_time_limit(120s)
  start_ride().run_random_steps(60)
}
