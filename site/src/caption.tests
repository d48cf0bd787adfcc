import test_tabs { BrowserTab, css, role, wait }
import ./player { counts, pin, start_ride }

with test_tabs

fn caption(tab: BrowserTab) -> Text { tab.texts(role(:status)).join("") }

// Lofty Sam stands at (27.4, -4.3), and Wren is behind at (28.2, -5.6).
test "following the advice gets a favor past Lofty Sam to Wren" {
  set_time_limit(120s)
  tab = start_ride()
  wait(14s)
  tab.click("Lob")
  pin(tab, 14.0, 22.2, -4.3)
  expect caption(tab).ends_with(
    "Lofty Sam will grab what's meant for Wren. Lob a decoy a few steps to one side first."
  )
  tab.click("Throw")
  wait(1s)

  tab.click("Dart")
  pin(tab, 15.0, 27.3, -6.2)
  expect caption(tab)
    .ends_with("Lofty Sam has gone for the decoy. Now dart one just past Wren's feet!")
  tab.click("Throw")
  wait(500ms)
  expect caption(tab) == "Lofty Sam caught the red heart!"
  expect counts(tab) == ["2 of 12", "13", "2", "0"]
  expect tab.count(css(".bead-child.pleased")) == 1
}

test "without a decoy Lofty Sam takes two, and only the first of them scores" {
  set_time_limit(120s)
  tab = start_ride()
  wait(14s)
  for _ in 0..2 {
    pin(tab, 14.0, 26.1, -6.0)
    tab.click("Throw")
  }

  wait(1s)
  expect caption(tab)
    == "Lofty Sam took the yellow star too. No point, but both hands are now full."
  expect counts(tab) == ["1 of 12", "13", "2", "0"]
  expect tab.count(css(".bead.pleased")) == 1 and tab.count(css(".bead-tall.pleased")) == 1
}

test "a miss is reported for a few seconds" {
  tab = start_ride()
  expect caption(tab) == "When someone is near, press on the street to pause and aim."
  pin(tab, 0.0, 0.0, 3.0)
  tab.click("Throw")
  wait(2s)
  expect caption(tab) == "The red heart fell to the ground."
  wait(3s)
  expect caption(tab) == ""
}
