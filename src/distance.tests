fn box(half_width: F64, half_height: F64) -> List<Point> {
  [
    point(-half_width, -half_height),
    point(half_width, -half_height),
    point(half_width, half_height),
    point(-half_width, half_height),
  ]
}

test "a shape is no distance from itself, wherever its points are" {
  square = box(1, 1)
  redrawn = square[2..] + square[..2] + [point(1, -1), point(1, 0.5)]
  expect between(square, redrawn) < 1e-15 and estimate(square, redrawn) == 0.0
}

test "the gap is measured in both directions, all along each side" {
  // The inner sides are 1 from the outer. Half of the outer are 1 from the inner, and the rest run
  // on past a corner, where the mean square is 4/3.
  expect (between(box(1, 1), box(2, 2)) - (13.0 / 12.0).sqrt()).abs() < 1e-6
  expect between(box(1, 1), box(2, 2)) == between(box(2, 2), box(1, 1))
}

test "skipping far stretches never loses the nearest side" (
  corners: [(i8, i8); 19],
  places: [(i8, i8); 5],
) {
  ring = corners[..].map(((x, y)) => point(F64(x), F64(y)))
  from = places[..].map(((x, y)) => point(F64(x), F64(y)))
  plain = from.sum(at => least_squared_gap(at, sides_of(ring))) / 5.0
  expect (mean_squared_gap(from, ring) - plain).abs() < 1e-9
}

test "the estimate goes by the corners, in both directions" {
  // The inner corners are 1 from the outer sides, and the outer ones are root 2 from the inner.
  expect (estimate(box(1, 1), box(2, 2)) - 1.5.sqrt()).abs() < 1e-12
  expect estimate(box(1, 1), box(2, 2)) == estimate(box(2, 2), box(1, 1))
}

test "an overlay takes away any difference in size or place" (size: u16, x: i16, y: i16) {
  shape = [point(0, 0), point(5, 1), point(2, 2), point(1, 4)]
  other = shape[..].map(at => at * (F64(size) + 1.0) / 100.0 + point(F64(x), F64(y)))
  onto = overlay(other, plane.signed_area(shape), plane.centroid(shape))
  expect between(other.map(at => onto.apply(at)), shape) < 1e-6
}
