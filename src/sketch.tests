import ./plane { point }

fn stroke(pairs: [(F64, F64)]) -> Stroke { Stroke { points: pairs.map(((x, y)) => point(x, y)) } }

test "the largest stroke becomes the outline, centered and one unit wide" {
  small = stroke([(11, 11), (12, 11), (11, 12)])
  large = stroke([(10, 10), (18, 10), (10, 14)])
  expect Sketch([small, large]).outline
    == [point(-0.5, -0.25), point(0.5, -0.25), point(-0.5, 0.25)]
}

test "an outline may be drawn in either direction" {
  expect plane.signed_area(Sketch([stroke([(0, 0), (0, 4), (4, 0)])]).outline) == 0.5
}

test "a drawing with nothing to tile is refused" {
  too_few = "there's no outline, which needs at least three points"
  expect Sketch([]) fails BadSketch { message: too_few }
  expect Sketch([stroke([(0, 0), (1, 1)])]) fails BadSketch { message: too_few }

  no_area = "the outline encloses no area"
  expect Sketch([stroke([(0, 0), (1, 1), (2, 2)])]) fails BadSketch { message: no_area }
  expect Sketch([stroke([(3, 3), (3, 3), (3, 3)])]) fails BadSketch { message: no_area }
}

test "coordinates that overflow are refused" {
  expect Sketch([stroke([(0, 0), (1e300, 0), (0, 1e300)])]) fails BadSketch {
    message: "the coordinates are too large to work with",
  }
}

test "other strokes are details, unless they stray far from the outline" {
  large = stroke([(0, 0), (8, 0), (0, 8)])
  details = Sketch([stroke([(2, 2), (4, 2)]), large, stroke([(2, 2), (90, 2)])]).details
  expect details == [stroke([(-0.25, -0.25), (0, -0.25)])]
}
