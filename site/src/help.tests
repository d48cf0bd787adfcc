import test_tabs { role, wait }
import ./player { counts, progress, start_ride }

with test_tabs

test "the float waits while the help is open, and keys throw nothing behind it" {
  tab = start_ride()
  tab.press("?")
  expect tab.is_visible(role(:dialog, "How to play"))
  tab.press("space")
  tab.press("space")
  wait(2s)
  tab.click("Got it")
  expect progress(tab) == "0" and counts(tab)[1] == "15"
  wait(1s)
  expect progress(tab) == "3"
}

test "an Escape that's held closes the help, and doesn't also give up the throw" {
  tab = start_ride()
  tab.press("space")
  tab.press("?")
  tab.key_down("escape")
  tab.key_repeat("escape")
  tab.key_up("escape")
  expect not tab.is_visible(role(:dialog, "How to play")) and tab.is_visible("Throw")
}

test "a throw that's being set is still there after the help" {
  tab = start_ride()
  tab.press("space")
  tab.click("How to play")
  tab.press("escape")
  expect not tab.is_visible(role(:dialog, "How to play")) and tab.is_visible("Throw")
}
