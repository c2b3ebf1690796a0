import ./plane { point }
import ./sketch { Sketch, Stroke }

test "paired edges get the same number of points, however long each is" (
  scheme: Scheme,
  gaps: [u8; 12],
) {
  outline = Track(Sketch([Stroke { points: [point(0, 0), point(4, 0), point(0, 3)] }]))
  marks = List.filled_by(2 * scheme.edge_count(), i => gaps[..i].sum(gap => Int(gap) / 3 + 1))
  edges = Layout { scheme, marks }.cut(outline, 50)
  for k, edge in edges {
    expect edge.size == edges[scheme.pairing(k).partner].size
    expect edge.first() == outline.at(marks[2 * k])
    expect edge.last() == edges[(k + 1) % edges.size].first()
  }
}

test "even layouts try every length at every start" {
  // Each way to choose three of the four pairs of opposite stops comes up once.
  layouts = all_even(:slide, 8)
  expect layouts.size == 4
  expect layouts[1].marks == [180, 360, 540, 900, 1080, 1260]

  // The hinges' edges are 1 and 1, 1 and 2, or 2 and 1 long, and no two starts are alike.
  expect all_even(:quarter_turn, 8).size == 3 * 8
}

test "a mark can't be nudged onto its neighbor, even around the end of the lap" {
  even = Layout { scheme: :quarter_turn, marks: [0, 100, 200, 300, 1400] }
  expect even.nudged(1, 99)?.marks == copy [0, 199, 200, 300, 1400][..]
  expect even.nudged(1, 100) is none and even.nudged(0, -40) is none and even.nudged(4, 40) is none
  expect even.subdivided().marks == [0, 50, 100, 150, 200, 250, 300, 850, 1400, 1420]
}

test "layouts are near if all their corners are, even across mark 0" {
  first = Layout { scheme: :quarter_turn, marks: [0, 200, 400, 600, 800] }
  expect first.is_near(Layout { ..first, marks: [1430, 1640, 1840, 2040, 2240] })
  expect not first.is_near(Layout { ..first, marks: [0, 200, 400, 600, 900] })
}
