test "the whole grid is in view, in a wide window and a tall one" {
  viewport = Viewport { size: each(vec2(1600, 500), vec2(390, 700)) }
  for place in 0..grid.place_count {
    pixel = viewport.pixel_of(center_of(place))
    expect 0 < pixel.x < viewport.size.x and 0 < pixel.y < viewport.size.y
  }
}

test "zooming keeps a point under the pointer, and zooming out shows everything again" {
  whole = Viewport { size: vec2(1000, 570) }
  var viewport = copy whole
  pixel = viewport.pixel_of(center_of(87))
  viewport.drag(pixel, pixel, 2)
  expect viewport.zoom == 2 and (viewport.point_at(pixel) - center_of(87)).length() < 0.001
  viewport.drag(pixel, pixel, 0.1)
  expect viewport == whole
}
