import test_tabs { css }
import ./player { start_ride }

test "the ribbon has a bead for each person, at their place and on their side" with test_tabs {
  tab = start_ride()
  ribbon = tab.bounding_box(css(".ribbon"))
  beads = tab.bounding_boxes(css(".bead"))
  expect beads.size == 12

  // Robin is 9 m along the 60 on the far side, and Kit is 46.6 m along on the near side.
  for (person, along, is_near) in [(0, 9.0, false), (10, 46.6, true)] {
    bead = beads[person]
    expect (bead.x + bead.width / 2.0 - ribbon.x).is_near(ribbon.width * along / 60.0, 1.0)
    expect (bead.y > ribbon.y + ribbon.height / 2.0) == is_near
  }
}
