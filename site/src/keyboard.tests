// What Space does, once the player has tabbed to a button or gone back to the pointer.
import test_tabs { BrowserTab, css, role, wait }
import ./player { counts, pin, progress, start_ride }

with test_tabs

const help = role(:dialog, "How to play")

fn tab_to(tab: BrowserTab, button: Str, key: Str = "shift+tab") {
  for _ in 0..20 {
    tab.press(key)
    if tab.is_focused(button) { return }
  }

  panic("{key} doesn't reach {button}")
}

fn arc(tab: BrowserTab) -> Text { tab.texts(css("[aria-pressed=true]")).join("") }

test "Space on Ride on rides on, and the next Space pauses" {
  tab = start_ride()
  tab.press("space")
  tab_to(tab, "Ride on", key: each("tab", "shift+tab"))
  tab.press("space")
  wait(1s)
  expect progress(tab) == "3" and counts(tab)[1] == "15"
  tab.press("space")
  expect tab.is_visible("Throw") and counts(tab)[1] == "15"
  tab.press("space")
  expect counts(tab)[1] == "14"
}

test "holding Space on Lob only chooses it, and a press on the street gives Space back" {
  tab = start_ride()
  tab.press("space")
  tab_to(tab, "Lob")
  tab.key_down("space")
  for _ in 0..3 { tab.key_repeat("space") }
  expect arc(tab) == "Lob"
  tab.key_up("space")
  expect arc(tab) == "Lob" and tab.is_visible("Throw") and counts(tab)[1] == "15"

  pin(tab, 0.0, 0.0, 3.0)
  tab.press("space")
  expect arc(tab) == "Lob" and counts(tab)[1] == "14"
}

test "Space throws after clicks, whatever keys came between" {
  tab = start_ride()
  tab.press("space")
  tab.click("Dart")
  tab.press("3")
  tab.click("How to play")
  expect tab.is_visible(help)
  tab.press("escape")
  tab.press("space")
  expect arc(tab) == "Lob" and counts(tab)[1] == "14" and not tab.is_visible(help)
}
