import /test/helpers/flood

fn stroke(pairs: [(F64, F64)]) -> Stroke { Stroke { points: pairs.map(((x, y)) => point(x, y)) } }

test "the largest stroke becomes the outline, centered and one unit wide" {
  small = stroke([(11, 11), (12, 11), (11, 12)])
  large = stroke([(10, 10), (18, 10), (10, 14)])
  expect Sketch([small, large]).outline
    == [point(-0.5, -0.25), point(0.5, -0.25), point(-0.5, 0.25)]
}

test "an outline may be drawn in either direction" {
  expect plane.signed_area(Sketch([stroke([(0, 0), (0, 4), (4, 0)])]).outline) == 0.5
}

test "a sketch with nothing to tile is refused" {
  too_few = "there's no outline, which needs at least three points"
  expect Sketch([]) fails BadSketch { message: too_few }
  expect Sketch([stroke([(0, 0), (1, 1)])]) fails BadSketch { message: too_few }

  no_area = "the outline encloses no area"
  expect Sketch([stroke([(0, 0), (1, 1), (2, 2)])]) fails BadSketch { message: no_area }
  expect Sketch([stroke([(3, 3), (3, 3), (3, 3)])]) fails BadSketch { message: no_area }
}

test "coordinates that overflow are refused" {
  expect Sketch([stroke([(0, 0), (1e300, 0), (0, 1e300)])]) fails BadSketch {
    message: "the coordinates are too large to work with",
  }
}

test "other strokes are details, unless they stray far from the outline" {
  large = stroke([(0, 0), (8, 0), (0, 8)])
  details = Sketch([stroke([(2, 2), (4, 2)]), large, stroke([(2, 2), (90, 2)])]).details
  expect details == [stroke([(-0.25, -0.25), (0, -0.25)])]
}

test "of two strokes that enclose as much, the first is the outline wherever they are" {
  shift = F64(each(0..20)) / 7.0
  wing = stroke([(1, shift), (0, shift), (0, 4.0 + shift)])
  other = stroke([(0, 4.0 + shift), (2, shift), (0, 2.0 + shift)])
  expect Sketch([wing, other]).outline == Sketch([wing]).outline
}

test "snapping neither gives a straight line an area nor leaves a sliver without one" {
  no_area = "the outline encloses no area"
  expect Sketch([stroke([(0, 0), (1, 0.3), (7, 2.1)])]) fails BadSketch { message: no_area }
  expect Sketch([stroke([(0, 0), (1, 0), (1, 1e-7)])]) fails BadSketch { message: no_area }
}

type Digit = Int where 1 <= it <= 99
type Power = Int where -100 <= it <= 100

// All that comes later sees only the Sketch, so equal ones give the same drawing.
test "a sketch's size and place make no difference once it's read" (
  corners: [(i8, i8); 8],
  size: (Digit, Power),
  place: (i16, i16),
) {
  points = corners[..].map(((x, y)) => point(F64(x), F64(y)))
  scale = F64(size.0) * 10.0.powi(size.1)
  moved = points.map(at => (at + point(F64(place.0), F64(place.1)) / 7.0) * scale)
  expect sketch_of(moved) == sketch_of(points)
}

// The first six points are one stroke, and the last three are another.
fn sketch_of(points: [Point]) -> Sketch? {
  Sketch([Stroke { points: copy points[..6] }, Stroke { points: copy points[5..] }]) catch _ {
    return none
  }
}

test "a snail's outline is its body, and not the spiral on its shell" {
  body = stroke([(-50, -50), (50, -50), (50, 50), (-50, 50)])
  spiral = List.filled_by(
    200,
    i => (F64(i) / 5.0 * (F64(i) / 4.0).cos(), F64(i) / 5.0 * (F64(i) / 4.0).sin()),
  )
  expect Sketch([body, stroke(spiral)]).outline == Sketch([body]).outline
}

test "a fish that's drawn as one crossing line doesn't lose to its eye" {
  fish = stroke([(0, 0), (100, 60), (100, 0), (0, 61)])
  eye = stroke([(10, 25), (20, 25), (20, 35), (10, 35)])
  expect Sketch([fish, eye]).outline == Sketch([fish]).outline
}

type Laps = Int where 1 <= it <= 9

test "no scribble inside an outline is taken for it, however it winds" (
  corners: [(i8, i8); 8],
  laps: Laps,
) {
  scribble = stroke(List.filled(laps, corners[..].map(((x, y)) => (F64(x), F64(y)))).join([]))
  body = stroke([(-130, -130), (130, -130), (130, 130), (-130, 130)])
  expect largest([scribble, body]).index == 1
}

test "loops that run opposite ways enclose as much as they would apart" (
  left: Digit,
  right: Digit,
) {
  (a, b) = (F64(left), F64(right))
  eight = stroke([(-a, -a), (b, b), (b, -b), (-a, a)])
  side = (a * a + b * b).sqrt()
  for (scale, larger) in [(0.98, 0), (1.02, 1)] {
    square = stroke([(0, 0), (side * scale, 0), (side * scale, side * scale), (0, side * scale)])
    expect largest([eight, square]).index == larger
  }
}

type Place = Int where 0 <= it <= 6

test "a scribble's outline has the area that a flood leaves dry" (corners: [(Place, Place); 8]) {
  // The wedge fixes the sketch's size at 8, and gives it an area.
  line =
    stroke([(0.0, 0.0), (8.0, 0.0), (8.0, 1.0)] + corners[..].map(((x, y)) => (F64(x), F64(y))))
  points = line.points[..3] + line.points[..1] + line.points[3..]
  area = plane.signed_area(Sketch([Stroke { points }]).outline)
  expect (64.0 * area - flood.dry_area(points)).abs() < 1e-3
}

type Corner = Int where 0 <= it <= 7
type Tenths = Int where 0 <= it <= 10

// The pen goes along a side or toward the middle, by so many tenths of the way.
type Flourish = along(Tenths) | back(Tenths) | inward(Tenths) | through_middle(Corner)

const compass = [(1, 0), (1, 1), (0, 1), (-1, 1), (-1, 0), (-1, -1), (0, -1), (1, -1)]

test "lines inside an outline, or along it again, make no difference once it's read" (
  reaches: [Digit; 8],
  is_mirrored: Bool,
  flourishes: [Flourish; 6],
) {
  mirror = point(if is_mirrored { -1.0 } else { 1.0 }, 1)
  star =
    List.filled_by(8, i => point(F64(compass[i].0), F64(compass[i].1)) * F64(reaches[i]) * mirror)
  middle = point(0, 0)

  var points = star + star[..1], corner = 0
  for flourish in flourishes {
    next = match flourish {
      :along(_) => (corner + 1) % 8
      :back(_) => (corner + 7) % 8
      :inward(_) => corner
      :through_middle(other) => other
    }

    points.extend(match flourish {
      :along(tenths) | :back(tenths) => [star[corner].mix(star[next], F64(tenths) / 10.0)]
      :inward(tenths) => [star[corner].mix(middle, F64(tenths) / 10.0)]
      :through_middle(_) => [middle]
    })

    points.push(star[next])
    corner = next
  }

  eye = stroke([(-0.1, 0), (0.1, 0), (0, 0.1)])
  expect Sketch([eye, Stroke { points: points + [middle] }])
    == Sketch([eye, Stroke { points: star }])
}

test "an outline that's traced again, either way, is still the outline, point for point" {
  lap = stroke([(0, 0), (1, 3), (2, 6), (7, 7), (5, 4), (9, 1)]).points
  again = each(copy lap, lap[..1] + lap.reversed(), lap[..2] + lap[..2].reversed())
  eye = stroke([(2, 2), (3, 2), (2, 3)])
  expect Sketch([eye, Stroke { points: lap + again }]) == Sketch([eye, Stroke { points: lap }])
}
