import test_tabs { css, open_tab, wait }

with test_tabs

test "the street is drawn in denim, under the float" {
  tab = open_tab("/")
  wait(100ms)
  box = tab.bounding_box(css(".street"))
  denim = tab.color_at(css(".street"), box.width * 0.8, box.height * 0.65)
  expect (denim.r, denim.g, denim.b) == (0x5c, 0x7b, 0xa1)
}
