// Moves an outline outward, as a cutter has to. Lengths are in millimeters.
import ./outer_edge
import ./plane { Point, point }

// How far an arc's straight lines stray from it. It's half of the 0.001 mm that's allowed, which
// leaves the rest for rounding.
const arc_error = 0.0005

// On the largest tile, the search for the outer edge can't see a side that's shorter than this, and
// would leave one in that doubles back.
const shortest_side = 0.000_02

// The path of the center of a circle that rolls around a ring, so it passes over a cleft that the
// circle can't enter. The ring has to be simple, and to have a positive signed area. There may be
// no path if both the ring and the circle are thinner than the shortest side.
pub fn around(ring: [Point], radius: F64) -> List<Point> {
  require ring.size >= 3

  var moved = List<Point>()
  for i, at in ring {
    (before, after) = (ring[(i + ring.size - 1) % ring.size], ring[(i + 1) % ring.size])
    for offset in corner(outward(at - before), outward(after - at), radius) {
      next = at + offset
      if moved.last() is not some(last) or (next - last).length() > shortest_side {
        moved.push(next)
      }
    }
  }

  // The moved sides overshoot each other at a corner that points in, and across a narrow cleft. All
  // of that is within the radius of the ring, and so inside the edge that's wanted.
  outer_edge.of(moved)
}

fn outward(side: Point) -> Point { point(side.y, -side.x) / side.length() }

// The way from one moved side to the next, as seen from their corner. `from` and `to` are the
// directions that they moved in.
fn corner(from: Point, to: Point, radius: F64) -> List<Point> {
  turn = from.cross(to).atan2(from.dot(to))
  if turn < 0.0 { return [from * radius, to * radius] }

  // These are the points where the arc's tangents meet, and the moved sides are the first and last
  // of those. Chords would come nearer than the radius, and let the walk in behind a side's end.
  widest_step = 2.0 * (radius / (radius + arc_error)).acos()
  count = 1 + ((turn / widest_step).floor().to_int() else panic("a step is wider than 0"))
  step = turn / F64(count)
  first = from * (radius / (step / 2.0).cos())
  List.filled_by(count, k => plane.Affine.rotation(step * (F64(k) + 0.5)).apply(first))
}
