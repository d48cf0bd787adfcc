import test_tabs { wait }
import ./player { start_ride }

test "sound that's turned off stays off after a reload" with test_tabs {
  tab = start_ride()
  wait(1s)
  tab.click("Turn sound off")
  tab.reload()
  tab.click("Ride Thimble Lane")
  expect tab.is_visible("Turn sound on")
  tab.press("m")
  expect tab.is_visible("Turn sound off")
}
