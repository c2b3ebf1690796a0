import math { pi }
import ./sketch { BadSketch }

fn same_strokes(a: Str, b: Str) -> Bool {
  first = read(a)[0].points
  second = read(b)[0].points
  first.size == second.size
    and List.filled_by(first.size, i => first[i] - second[i]).all(gap => gap.length() < 1e-9)
}

test "lines may be absolute, relative or repeated, and z returns to the start" {
  expect read("M1 1 2 1h2V3l-1 1 -1 0z m1 1 1 0") == [
    Stroke {
      points: [point(1, 1), point(2, 1), point(4, 1), point(4, 3), point(3, 4), point(2, 4)],
      is_closed: true,
    },
    Stroke { points: [point(2, 2), point(3, 2)] },
  ]
}

test "a smooth curve mirrors the handle of a curve of its own kind" {
  expect same_strokes("M1 1c0 1 2 1 2 0s2-1 2 0", "M1 1C1 2 3 2 3 1C3 0 5 0 5 1")
  expect same_strokes("M1 1q1 1 2 0t2 0", "M1 1Q2 2 3 1Q4 0 5 1")
  expect same_strokes("M1 1q1 1 2 0s2-1 2 0", "M1 1Q2 2 3 1C3 1 5 0 5 1")
}

test "curves enclose the areas that they should" {
  areas: List<(Str, F64)> = [
    ("M0 0Q1-3 2 0", 2),
    ("M1 0A1 1 0 0 1 0 1L0 0", pi / 4.0),
    ("M1 0A1 1 0 1 0 0 1L0 0", -0.75 * pi),
    ("M1 0A1 1 0 0 0 0 1L0 0", 1.0 - pi / 4.0),
    ("M1 0a1 1 0 11-1 1L0 0", 1.0 + 0.75 * pi),
    ("M0 0A.2.1 90 0 1 0 4", pi),
    ("M0 0A0 1 0 0 1 2 0L0 2", 2),
  ]
  for (path, area) in areas {
    expect (plane.signed_area(read(path)[0].points) - area).abs() < 0.01
  }
}

test "a broken path says what was expected" {
  expect read("M1") fails BadSketch { message: "expected a number, but found the end" }
  expect read("1 2") fails BadSketch { message: "expected a path command, but found \"1 2\"" }
  expect read("M0 0z5") fails BadSketch { message: "expected a path command, but found \"5\"" }
  expect read("M0 0a1 1 0 2") fails BadSketch { message: "expected 0 or 1, but found \"2\"" }
}

test "damaged path data is read or refused" (position: u8, new_byte: u8) {
  var path = copy "M1 1h2v3c0 1 2 1 2 0s2-1 2 0q1 1 2 0t2 0a1 2 30 011e1.5z".bytes
  path[Int(position) % path.size] = new_byte
  _ = read(path.utf8_lossy()) catch BadSketch(_) { [] }
}
