import ./plane { point }
import ./sketch { Stroke }

test "marks are evenly spaced, however the points were" {
  ring = [point(0, 0), point(0.1, 0), point(0.1, 0), point(4, 0), point(0, 3)]
  track = Track(Sketch([Stroke { points: ring }]))

  // The sides are 5, 3 and 4 long, starting from the sharpest corner.
  expect track.at(0) == point(0.5, -0.375)
  expect (track.at(lap * 5 / 12) - point(-0.5, 0.375)).length() < 1e-12
  expect (track.at(lap * 10 / 12) - point(0, -0.375)).length() < 1e-12
  expect track.at(-1) == track.at(2 * lap - 1)
}
