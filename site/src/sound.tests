import test_tabs { wait }
import ./player { start_ride }

test "sound that's turned off stays off after a reload" with test_tabs {
  tab = start_ride()
  wait(1s)
  tab.click("Turn sound off")
  tab.reload()
  tab.click("Ride Thimble Lane")
  expect tab.is_visible("Turn sound on")
  tab.press("m")
  expect tab.is_visible("Turn sound off")
}

type Listener {}

Listener is Speaker {
  fn play(self, _note: Note) {}
}

test "nothing sounds while the sound is off, from the first throw to the fanfare"
    with test_tabs, Speaker = Listener {} {
  set_time_limit(120s)
  tab = start_ride()
  tab.press("m")
  wait(1s)
  for _ in 0..30 { tab.press("space") }
  wait(8s)
  expect tab.is_visible("Who got what") and Speaker.play.calls.size == 0

  tab.click("Ride again")
  tab.press("m")
  wait(1s)
  expect Speaker.play.calls.size > 0
}
