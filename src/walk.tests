import /test/helpers/flood
import ./plane { point }

fn walked(corners: [(Int, Int)], scale: Int = 1) -> List<Point> {
  ring = corners.map(((x, y)) => spot(x * scale, y * scale))
  tangle = List
    .filled_by(ring.size, i => Side { from: ring[i], to: ring[(i + 1) % ring.size] })
    .filter(side => side.from != side.to)
  around(tangle).map(leg => leg.first_point() / F64(scale))
}

test "the walk goes around both halves of a bow tie" {
  expect walked([(0, 0), (2, 2), (2, 0), (0, 2)])
    == [point(0, 0), point(1, 1), point(2, 0), point(2, 2), point(1, 1), point(0, 2)]
}

test "the walk goes out along a whisker, and back" {
  expect walked([(0, 0), (2, 0), (5, 0), (2, 0), (0, 2)])
    == [point(0, 0), point(2, 0), point(5, 0), point(2, 0), point(0, 2)]
}

test "the walk ends, though the first point that was drawn is partway along a side" {
  expect walked([(0, 1), (0, 0), (0, 2), (0, 0)])[0] == point(0, 0)
}

// With so few places, sides often overlap, end on one another or meet three at a time.
type Place = Int where 0 <= it <= 6

test "the walk goes around just what a flood leaves dry" (corners: [(Place, Place); 9]) {
  line = corners[..].map(((x, y)) => (Int(x), Int(y))) + [(3, 7)]
  dry = flood.dry_area(line.map(((x, y)) => point(F64(x), F64(y))))
  for scale in [1, sides.extent / 7] {
    expect (plane.signed_area(walked(line, scale)) - dry).abs() < 1e-6
  }
}
