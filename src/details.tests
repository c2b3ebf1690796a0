import ./svg_sketch

// An L, and the same stretched to twice its width.
const ell = [point(0, 0), point(1, 0), point(1, 0.4), point(0.4, 0.4), point(0.4, 1), point(0, 1)]

fn stretched(strokes: [Stroke]) -> List<Stroke> {
  bend = Bend(ell, ell, ell[..].map(at => point(2.0 * at.x, at.y)))
  strokes.flat_map(stroke => bend.carry(stroke))
}

fn is_about(a: Point, b: Point) -> Bool { (a - b).length() < 1e-9 }

fn kind_across(extent: F64, is_closed: Bool) -> Kind {
  kind_of(Stroke { points: [point(0, 0), point(extent, 0)], is_closed })
}

test kind_across {
  0.0, true     => :eye
  0.08, true    => :eye
  0.081, true   => :hoop
  0.0, false    => :tap
  0.002, false  => :speck
  0.0021, false => :line
}

test "a line stretches with the outline" {
  [line] =
    stretched([Stroke { points: [point(0.1, 0.2), point(0.9, 0.3)] }]) else panic("it's inside")
  expect is_about(line.points[0], point(0.2, 0.2))
  expect is_about(line.points[line.points.size - 1], point(1.8, 0.3))
}

test "an eye moves, and keeps its shape" {
  eye = Stroke { points: [point(0.19, 0.2), point(0.21, 0.2), point(0.2, 0.22)], is_closed: true }
  [moved] = stretched([eye]) else panic("it's inside")
  for i, at in eye.points { expect is_about(moved.points[i], at + point(0.2, 0)) }
}

test "a line is cut where it leaves the outline" {
  parts = stretched([Stroke { points: [point(0.2, 0.9), point(0.9, 0.2)] }])
  [first, second] = parts.map(part => copy part.points) else panic("it's in two parts")
  last = first.size - 1
  expect first[..last].all(at => at.x < 0.8) and is_about(first[last], point(0.8, 0.7))
  expect second[1..].all(at => at.y < 0.4) and is_about(second[0], point(1.4, 0.4))
}

test "a line along the outline itself is dropped" {
  expect stretched([Stroke { points: [point(0, 0), point(1, 0)] }]) == []
}

// The L as a tile might follow it, cutting across its inner corner.
const beveled = [
  point(0, 0),
  point(1, 0),
  point(1, 0.4),
  point(0.5, 0.4),
  point(0.4, 0.5),
  point(0.4, 1),
  point(0, 1),
]

fn ends_on_bevel(points: [Point]) -> List<Point> {
  lines = Bend(ell, beveled, beveled).carry(Stroke { points: copy points })
  lines.map(line => line.points[line.points.size - 1].map(value => value.round_to(9)))
}

test ends_on_bevel {
  // To the outline, all but to it, past it and past the bevel.
  [point(0.42, 0.1), point(0.42, 0.4)]      => [point(0.42, 0.48)]
  [point(0.42, 0.1), point(0.42, 0.399)]    => [point(0.42, 0.48)]
  [point(0.42, 0.1), point(0.42, 0.43)]     => [point(0.42, 0.48)]
  [point(0.42, 0.1), point(0.42, 0.9)]      => [point(0.42, 0.48)]

  // Well inside, and a speck that's only just inside.
  [point(0.42, 0.1), point(0.42, 0.397)]    => [point(0.42, 0.397)]
  [point(0.42, 0.3989), point(0.42, 0.399)] => [point(0.42, 0.399)]

  // Going straight on would be far longer than turning to the edge.
  [point(0.58, 0.25), point(0.42, 0.41)]    => [point(0.455, 0.445)]

  // A whisker.
  [point(0.42, 0.4), point(0.42, 0.9)]      => []
}

test "a loop that's cut is one line from edge to edge, wherever the pen went down" {
  corners = [point(0.6, 0.2), point(0.8, 0.2), point(0.8, 0.6), point(0.6, 0.6)]
  start = each(0..4)
  hoop = Stroke { points: corners[start..] + corners[..start], is_closed: true }
  [line] = stretched([hoop]) else panic("it's one line")
  expect is_about(line.points[0], point(1.2, 0.4))
  expect is_about(line.points[line.points.size - 1], point(1.6, 0.4))
}

type Hundredths = Int where 10 <= it <= 30

test "every stroke that's well inside is carried, however short it is and however it's written" (
  x: Hundredths,
  y: Hundredths,
) {
  (at, reach) = ("{x} {y}", each(0.0, 1e-9, 1e-4, 0.01, 0.3, 5.0))
  shapes = """
    <path d="M{at} h{reach} M{at} l0 {reach} 0 0 M{at} h{reach} z M{at} h{reach} h{-reach}"/>
    <path d="M{at} q{reach} 0 0 {reach} M{at} c0 0 0 0 {reach} 0 M{at} a9 9 0 0 1 {reach} 0"/>
    <line x1="{x}" y1="{y}" x2="{x}" y2="{F64(y) + reach}"/><polyline points="{at} {at} {at}"/>
    <polygon points="{at} {at}"/><circle cx="{x}" cy="{y}" r="{reach}"/>
    """
  sketch = Sketch(svg_sketch.read("<svg><path d='M0 0H100V40H40V100H0z'/>{shapes}</svg>"))
  moved = sketch.outline.map(corner => corner + point(1, 2))
  bend = Bend(sketch.outline, sketch.outline, moved)
  carried = sketch.details.flat_map(stroke => bend.carry(stroke))
  expect sketch.details.size == 11 and carried.size == 11
  for i, stroke in carried {
    // A path with just one point would show nothing.
    expect stroke.points.size >= 2
    expect is_about(stroke.points[0], sketch.details[i].points[0] + point(1, 2))
  }
}
