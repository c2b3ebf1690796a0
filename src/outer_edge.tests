import /test/helpers/flood
import ./plane { Affine, point }

fn ring_of(numbers: [F64]) -> List<Point> { numbers.chunks(2).map(pair => point(pair[0], pair[1])) }

fn has_edge(drawn: [F64], expected: [F64]) -> Bool {
  (edge, wanted) = (of(ring_of(drawn)), ring_of(expected))
  edge.size == wanted.size
    and List.filled_by(edge.size, i => (edge[i] - wanted[i]).length()).all(gap => gap < 1e-6)
}

test "an outline that doesn't touch itself keeps every point, and its direction" {
  ring = ring_of([0, 0, 0, 5, 0, 5, 0, 9, 7, 3, 0, 0])
  expect of(ring) == ring and of(ring.reversed()) == ring.reversed()
}

test "loops that meet at a point are all kept" {
  expect has_edge(
    [55, -10, 25, 10, 10, 10, 0, 0, 10, -10, 25, -10, 55, 10],
    [55, -10, 55, 10, 40, 0, 25, 10, 10, 10, 0, 0, 10, -10, 25, -10, 40, 0],
  )
}

test "loops that a line joins are both kept, along with that line" {
  dumbbell: List<F64> = [0, 0, 1, 1, 5, 1, 6, 0, 6, 2, 5, 1, 1, 1, 0, 2]
  expect has_edge(dumbbell, dumbbell)
}

test "a whisker is cut off, wherever the walk comes to it" {
  expect has_edge([0, 0, 30, 0, 30, 20, 0, 20, 0, -5], [0, 0, 30, 0, 30, 20, 0, 20])
  expect has_edge([0, 0, 9, 0, 16, 7, 12, 3, 9, 0, 0, 9], [0, 0, 9, 0, 0, 9])
  expect has_edge([0, 0, 9, 0, 0, 9, -7, 2, -8, 5, -7, 2, 0, 9], [0, 0, 9, 0, 0, 9])
  expect has_edge([0, 0, 9, 0, 1, 1, 9, 9, 1, 1, 9, 0, 0, 9], [0, 0, 9, 0, 0, 9])
}

test "a whisker leaves no point where it crossed the edge" {
  turn = Affine.rotation(F64(each(0..8)).to_radians())
  line = ring_of([2, 0, 1, 0, 1, 1, 2, 0, 1, 0, 4, 0, 1, 1, 2, 0, 1, 2]).map(at => turn.apply(at))
  expect of(line).all(at => line.has(at))
}

test "a straight stretch keeps the points of its first lap, and gets none from other lines" {
  lap: List<F64> = [1, 1, 2, 2, 7, 7, 0, 7, 0, 0]
  expect has_edge(lap + [3, 3, 4, 4, 5, 5, 1, 5, 2, 2, 1, 3], lap)
  expect has_edge([0, 0, 3, 3, 1, 5, 3, 3, 7, 7, 0, 7], [0, 0, 7, 7, 0, 7])
}

test "a line that shuts nothing in has no edge" {
  expect of(ring_of([0, 0, 3, 1, 21, 7, 21, 0, 21, 7])) == []
  expect of(ring_of([0, 0, 0, 0, 1, 0])) == [] and of(ring_of([2, 2, 2, 2, 2, 2])) == []
}

test "a tip that just touches a slanted side shuts in a hole, at any angle" (degrees: u8) {
  turn = Affine.rotation(F64(degrees).to_radians())
  claw = ring_of([0, 0, 7, 0, 7, 1, 3, 1, 3, 4, 5, 4, 6, 1, 6, 5, 0, 5]).map(at => turn.apply(at))
  expect (plane.signed_area(of(claw)) - 31.0).abs() < 1e-6
}

type Place = Int where 0 <= it <= 6

// Turning the line leaves what touched exactly only touching to within rounding.
test "the edge goes around just what a flood leaves dry, at any angle" (
  corners: [(Place, Place); 10],
  degrees: u8,
) {
  line = corners[..].map(((x, y)) => point(F64(x), F64(y)))
  turn = Affine.rotation(F64(degrees).to_radians())
  edge = of(line.map(at => turn.apply(at)))
  area = plane.signed_area(edge)
  expect (area.abs() - flood.dry_area(line)).abs() < 1e-6

  // Lines with no width add no area, so each side has to face the outside and not turn back.
  ring = if area < 0.0 { edge.reversed() } else { edge }
  for i, at in ring {
    (next, after) = (ring[(i + 1) % ring.size], ring[(i + 2) % ring.size])
    if next == at { continue }

    (coming, going) = ((next - at).normalize_or_zero(), (after - next).normalize_or_zero())
    expect not plane.contains(ring, at.mix(next, 0.4871) - coming.perpendicular() * 1e-6)
    expect (coming + going).length() > 1e-4
  }
}

type Hair = Int where -4 <= it <= 4

// A hole may or may not be shut by lines that all but touch, but a loop is there either way.
test "lines that miss each other by about the slack never lose a loop" (
  corners: [(Place, Place, Hair, Hair); 10],
) {
  line = corners[..].map(((x, y, right, down)) => {
    point(F64(x), F64(y)) + point(F64(right), F64(down)) * 4.0 / steps
  })

  edge = of(line)
  for i in 0..144 {
    at = point(F64(i % 12) + 0.4871, F64(i / 12) + 0.2713) / 2.0
    if plane.contains(line, at) { expect plane.contains(edge, at) }
  }
}
