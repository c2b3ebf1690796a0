// Looks for a detail that's astray in a drawing, in the plainest way.
import /src/plane { Point }
import ./gaps

// Says where a detail is outside its tile by more than the slack.
pub fn fault(details: [List<Point>], tile: [Point], slack: F64) -> Text? {
  for line in details {
    for i in 1..line.size {
      (from, to) = (line[i - 1], line[i])
      for at in [from, from.mix(to, 0.5), to] {
        if not plane.contains(tile, at) and not is_on_edge(at, tile, slack) {
          return "a detail is outside the tile at {at.x},{at.y}"
        }
      }

      for k, corner in tile {
        next = tile[(k + 1) % tile.size]
        if parts(from, to, corner, next, slack) and parts(corner, next, from, to, slack) {
          return "a detail crosses the edge after {from.x},{from.y}"
        }
      }
    }
  }

  none
}

pub fn is_on_edge(at: Point, tile: [Point], slack: F64) -> Bool {
  gaps.squared_gap(at, tile) <= slack * slack
}

// Whether a and b are on either hand of the line through `from` and `to`, each by over the slack.
fn parts(from: Point, to: Point, a: Point, b: Point, slack: F64) -> Bool {
  (first, second) = ((to - from).cross(a - from), (to - from).cross(b - from))
  first * second < 0.0 and min(first.abs(), second.abs()) > slack * (to - from).length()
}
