fn box(half_width: F64, half_height: F64) -> List<Point> {
  [
    point(-half_width, -half_height),
    point(half_width, -half_height),
    point(half_width, half_height),
    point(-half_width, half_height),
  ]
}

test "a shape is no distance from itself, wherever its points are" {
  square = box(1, 1)
  expect between(square, square[2..] + square[..2] + [point(1, -1), point(1, 0.5)]) == 0.0
}

test "the gap is measured in both directions" {
  // The inner corners are 1 from the outer sides, and the outer ones are root 2 from the inner.
  expect (between(box(1, 1), box(2, 2)) - 1.5.sqrt()).abs() < 1e-12
  expect between(box(1, 1), box(2, 2)) == between(box(2, 2), box(1, 1))
}

test "an overlay takes away any difference in size or place" (size: u16, x: i16, y: i16) {
  shape = [point(0, 0), point(5, 1), point(2, 2), point(1, 4)]
  other = shape[..].map(at => at * (F64(size) + 1.0) / 100.0 + point(F64(x), F64(y)))
  onto = overlay(other, plane.signed_area(shape), plane.centroid(shape))
  expect between(other.map(at => onto.apply(at)), shape) < 1e-6
}
