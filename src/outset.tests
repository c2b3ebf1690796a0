import math { pi }
import random
import /test/helpers/gaps
import /test/helpers/samples
import ./plane { Bounds }
import ./scheme { Scheme }

fn ring(corners: [(Int, Int)]) -> List<Point> { corners.map(((x, y)) => point(F64(x), F64(y))) }

fn has_point(line: [Point], x: F64, y: F64) -> Bool {
  line.any(at => (at - point(x, y)).length() < 1e-6)
}

test "a brick's sides move out by the radius, and are joined by arcs" {
  (brick, radius) = (ring([(0, 0), (15, 0), (30, 0), (30, 20), (0, 20)]), each(0.001, 0.1, 5.0))
  moved = around(brick, radius)
  expect gaps.fault(moved, brick, 2.0 * radius) is none

  bounds = Bounds.around(moved)
  expect has_point([bounds.low], -radius, -radius)
  expect has_point([bounds.high], 30.0 + radius, 20.0 + radius)

  added = plane.signed_area(moved) - 600.0 - 100.0 * radius
  expect pi * radius.powi(2) <= added <= pi * (radius + 0.001).powi(2)
}

test "at a corner that points in, the moved sides meet" {
  ell = ring([(0, 0), (20, 0), (20, 10), (10, 10), (10, 30), (0, 30)])
  moved = around(ell, 2)
  expect has_point(moved, 12, 12) and gaps.fault(moved, ell, 4) is none
  expect moved.count(at => (at - point(10, 10)).length() < 9.0) == 1
}

test "the moved sides meet in one point, though they overshoot by less than a huge tile's rounding" {
  dented = ring([(0, 0), (5000, each(1..40)), (10_000, 0), (10_000, 7000), (0, 7000)])
  expect around(dented, 0.0002).count(at => (at - dented[1]).length() < 1.0) == 1
}

// A slot that's 2 wide leads down to a bay that's 10 wide.
const keyhole = ring([
  (0, 0),
  (20, 0),
  (20, 20),
  (11, 20),
  (11, 15),
  (15, 15),
  (15, 5),
  (5, 5),
  (5, 15),
  (9, 15),
  (9, 20),
  (0, 20),
])

test "a circle that fits through a slot goes around the bay behind it" {
  moved = around(keyhole, 0.99)
  expect has_point(moved, 5.99, 5.99) and gaps.fault(moved, keyhole, 1.98) is none
}

test "a circle that doesn't fit passes over the slot and the bay" {
  radius = each(1.0, 1.01, 5.0)
  moved = around(keyhole, radius)
  expect plane.contains(moved, point(10, 10)) and gaps.fault(moved, keyhole, 2.0 * radius) is none
}

test "any tile is moved out by the radius, however much larger or smaller that is" (
  scheme: Scheme,
  seed: u32,
) {
  var rng = random.new(seed)
  outline = samples.wild_outline(scheme, edit rng)
  (scale, radius) = (10.0.pow(4.0 * rng.float()), 5.0 / 10.0.pow(3.0 * rng.float()))
  piece = outline.map(at => at * scale)
  expect gaps.fault(around(piece, radius), piece, 2.0 * radius) is none
}

test "the check notices a cut that's too near, too far, square at a corner or elsewhere" {
  moved = around(keyhole, 0.5)
  expect gaps.fault(moved, keyhole, each(0.996, 1.002)) is not none
  expect gaps.fault(
    ring([(-1, -1), (3, -1), (3, 3), (-1, 3)]),
    ring([(0, 0), (2, 0), (2, 2), (0, 2)]),
    2,
  ) is not none
  expect gaps.fault(moved.map(at => at + point(50, 0)), keyhole, 1)
    == "it doesn't go around the piece"
}
