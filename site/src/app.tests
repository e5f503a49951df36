import test_tabs { css, open_tab }

with test_tabs

test "the field is green, and its pen is strewn with straw" {
  tab = open_tab("/")
  scale = tab.bounding_box(css(".scenery")).width / 960.0
  grass = tab.color_at(css(".scenery"), 600.0 * scale, 300.0 * scale)
  straw = tab.color_at(css(".scenery"), 760.0 * scale, 300.0 * scale)
  expect grass.g > grass.r and straw.r > straw.g
}
