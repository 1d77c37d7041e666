import test_tabs { css, open_blank_tab, wait }

with test_tabs

test "the river is blue and the fields are green" {
  tab = open_blank_tab()
  tab.add_gpu()
  tab.resize(640, 400)
  tab.visit("/")
  wait(50ms)
  viewport = Viewport { size: vec2(640, 400) }
  (wet, dry) =
    (viewport.pixel_of(layout.center_at(1, 7)), viewport.pixel_of(layout.center_at(9, 9)))
  river = tab.color_at(css("#map"), wet.x, wet.y)
  field = tab.color_at(css("#map"), dry.x, dry.y)
  expect river.b > river.r + 40 and field.g > field.b + 40
}
