import test_tabs { css, role, wait }
import ./player { counts, progress, start_ride }

with test_tabs

test "the float waits while the help is open, and keys throw nothing behind it" {
  tab = start_ride()
  tab.press("?")
  expect tab.is_visible(role(:dialog, "How to play"))
  tab.press("space")
  tab.press("space")
  wait(2s)
  tab.click("Got it")
  expect progress(tab) == "0" and counts(tab)[1] == "15"
  wait(1s)
  expect progress(tab) == "3"
}

test "an Escape that's held closes the help, and doesn't also give up the throw" {
  tab = start_ride()
  tab.press("space")
  tab.press("?")
  tab.key_down("escape")
  tab.key_repeat("escape")
  tab.key_up("escape")
  expect not tab.is_visible(role(:dialog, "How to play")) and tab.is_visible("Throw")
}

test "a throw that's being set is still there after the help" {
  tab = start_ride()
  tab.press("space")
  tab.click("How to play")
  tab.press("escape")
  expect not tab.is_visible(role(:dialog, "How to play")) and tab.is_visible("Throw")
}

test "whatever a mouse finds out by resting on a button, the keyboard finds in the help" {
  tab = start_ride()
  buttons = ["All streets", "Turn sound off", "How to play", "Dart", "Toss", "Lob"]
  expect tab.count(css("[title]")) == buttons.size
  tips = buttons.map(button => tab.attribute(button, "title") else panic("{button} has no tip"))

  tab.press("?")
  for tip in tips { expect tab.has_text(role(:dialog, "How to play"), tip) }
}

test "the help says when Space presses a button, and when it goes back to throwing" {
  tab = start_ride()
  tab.press("?")
  for words in ["Space presses a button that you've reached by Tab", "goes back to pausing"] {
    expect tab.has_text(role(:dialog, "How to play"), words)
  }
}

test "the help explains the numbered streets, and Show me how" {
  tab = start_ride()
  tab.press("?")
  for words in ["a number from 1 to 999", "Show me how", "Hold (Space)", "Stop watching (Escape)"] {
    expect tab.has_text(role(:dialog, "How to play"), words)
  }
}

test "the help says who scoops up a favor" {
  tab = start_ride()
  tab.press("?")
  expect tab.has_text(
    role(:dialog, "How to play"),
    "the nearest person with a free hand scoops it up, so long as it's within 0.75 m of their feet.",
  )
}
