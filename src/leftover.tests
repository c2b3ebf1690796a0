import ./plane { point }

test "the farthest place may be partway along a side, or all along it" {
  box = [point(0, 0), point(10_000, 0), point(10_000, 4000), point(0, 4000)]
  expect 2000.0 <= farthest([point(1, 1), point(9000, 3999), point(1, 2)], box) <= 2000.0 + slack
  expect 2000.0 <= farthest([point(1, 2000), point(9999, 2000)], box) <= 2000.0 + slack
}
