test "a place has six neighbors, and fewer at an edge" {
  expect neighbors(45) == [24, 25, 44, 46, 64, 65]
  expect neighbors(25) == [5, 6, 24, 26, 45, 46]
  expect neighbors(0) == [1, 20]
  expect neighbors(39) == [19, 38, 59]
}
