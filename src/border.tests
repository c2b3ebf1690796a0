import /test/helpers/stray_details
import ./plane { point }

const ell = [point(0, 0), point(1, 0), point(1, 0.5), point(0.5, 0.5), point(0.5, 1), point(0, 1)]

test "a line is cut at each crossing, and one that's inside is left as it is" {
  expect Border(ell).parts_of([point(0.25, 1.25), point(1.25, 0.25)]) == []
  expect Border(ell).parts_of([point(0.25, 0.875), point(0.875, 0.25), point(1.375, 0.25)]) == [
    [point(0.25, 0.875), point(0.5, 0.625)],
    [point(0.625, 0.5), point(0.875, 0.25), point(1, 0.25)],
  ]

  line = [point(0.1, 0.9), point(0.1, 0.1), point(0.1, 0.1), point(0.9, 0.1)]
  expect Border(ell).parts_of(line) == [copy line[..]]
}

test "a line that goes on along a side ends at its corner, at any angle" {
  turn = plane.Affine.rotation(F64(each(0..20)))
  line = [point(0.25, 0.5), point(1, 0.5)][..].map(at => turn.apply(at))
  [part] = Border(ell[..].map(at => turn.apply(at))).parts_of(line) else panic("it's partly inside")
  expect part[0] == line[0] and (part[part.size - 1] - turn.apply(ell[3])).length() < 1e-12
}

// On so small a grid, lines often go through corners and along sides.
type Peg = Int where 0 <= it <= 4

fn on_pegs(pegs: [(Peg, Peg)], radians: F64) -> List<Point> {
  pegs.map(((x, y)) => plane.Affine.rotation(radians).apply(point(F64(x), F64(y)) / 4.0))
}

test "the parts are all that's inside of a line, and nothing else" (
  corners: [(Peg, Peg); 7],
  stops: [(Peg, Peg); 4],
  turn: u8,
) {
  (ring, line) = (on_pegs(corners, F64(turn)), on_pegs(stops, F64(turn)))
  parts = Border(ring).parts_of(line)
  for part in parts {
    expect part[0] == line[0] or stray_details.is_on_edge(part[0], ring, 1e-8)
    expect part.last() == line.last() or stray_details.is_on_edge(part[part.size - 1], ring, 1e-8)
  }

  for i in 1..line.size {
    for step in 0..=37 {
      at = line[i - 1].mix(line[i], F64(step) / 37.0)
      if stray_details.is_on_edge(at, ring, 1e-8) { continue }

      // A part isn't a ring, so it's taken there and back.
      is_kept = parts.any(part => stray_details.is_on_edge(at, part + part.reversed(), 1e-9))
      expect is_kept == plane.contains(ring, at)
    }
  }
}
