import ./grid { spot }

fn ring(pairs: [(Int, Int)]) -> List<Spot> { pairs.map(((x, y)) => spot(x, y)) }

test "an outline may be concave, or have points along a straight side" {
  expect is_simple(ring([(0, 0), (4, 0), (4, 4), (2, 1), (0, 4)]))
  expect is_simple(ring([(0, 0), (1, 0), (2, 0), (3, 0), (0, 3)]))
}

test "an outline may not cross, touch, double back or repeat a point" {
  expect not is_simple(ring([(0, 0), (4, 4), (4, 0), (0, 4)]))
  expect not is_simple(ring([(0, 0), (4, 0), (4, 4), (2, 0), (0, 4)]))
  expect not is_simple(ring([(0, 0), (4, 0), (2, 0), (0, 4)]))
  expect not is_simple(ring([(0, 0), (4, 0), (4, 0), (0, 4)]))
  expect not is_simple(ring([(0, 0), (4, 0), (0, 4), (0, 0)]))
}

test "the side that closes the outline is checked too" {
  expect not is_simple(ring([(0, 0), (4, 0), (0, 4), (4, 4)]))
}

// Two segments on a grid of 3 by 3 can only first meet at a multiple of 1/840 along each, since
// the fraction's denominator is a cross product of at most 8.
fn points_along(from: Spot, to: Spot) -> Set<(Int, Int)> {
  Set.of(List.filled_by(841, s => (from.x * (840 - s) + to.x * s, from.y * (840 - s) + to.y * s)))
}

test "segments meet just when they have a point in common" {
  spots = List.filled_by(9, i => spot(i % 3, i / 3))
  var segments = List<(Spot, Spot, Set<(Int, Int)>)>()
  for a in spots {
    for b in spots { segments.push((a, b, points_along(a, b))) }
  }

  for (a, b, first) in segments {
    for (c, d, second) in segments { expect segments_meet(a, b, c, d) == first.has_any(second) }
  }
}
