// An L, and the same stretched to twice its width.
const ell = [point(0, 0), point(1, 0), point(1, 0.4), point(0.4, 0.4), point(0.4, 1), point(0, 1)]

fn stretched(strokes: [Stroke]) -> List<Stroke> {
  carry(strokes, ell, ell[..].map(at => point(2.0 * at.x, at.y)))
}

fn is_about(a: Point, b: Point) -> Bool { (a - b).length() < 1e-9 }

test "a line stretches with the outline" {
  [line] =
    stretched([Stroke { points: [point(0.1, 0.2), point(0.9, 0.3)] }]) else panic("it's inside")
  expect is_about(line.points[0], point(0.2, 0.2))
  expect is_about(line.points[line.points.size - 1], point(1.8, 0.3))
}

test "an eye moves, and keeps its shape" {
  eye = Stroke { points: [point(0.19, 0.2), point(0.21, 0.2), point(0.2, 0.22)], is_closed: true }
  [moved] = stretched([eye]) else panic("it's inside")
  for i, at in eye.points { expect is_about(moved.points[i], at + point(0.2, 0)) }
}

test "a line is cut where it leaves the outline" {
  parts = stretched([Stroke { points: [point(0.2, 0.9), point(0.9, 0.2)] }])
  expect parts.size == 2
  expect parts[0].points.all(at => at.x < 0.8) and parts[1].points.all(at => at.y < 0.4)
}

test "a line along the outline itself is dropped" {
  expect stretched([Stroke { points: [point(0, 0), point(1, 0)] }]) == []
}
