// Tells where points and lines lie against a ring that's about 1 across.
import ./plane { Bounds, Point }
import ./stretch { Stretch }

// What's this near to the ring is on it, since rounding could put it on either side.
const hair = 1e-9

// `path` is the ring, with its first point again at the end.
pub type Border { pub readonly path: List<Point>, stretches: List<Stretch> }

pub fn Border.new(ring: [Point]) -> Border {
  require ring.size >= 3

  Border { path: ring + ring[..1], stretches: stretch.split(ring, hair) }
}

fn Border.corners_of(self, stretch: Stretch) -> [Point] { @path[stretch.first..stretch.end + 1] }

// Whether a point is inside by the even-odd rule, and farther than the margin from the ring.
pub fn Border.has(self, at: Point, margin: F64 = hair) -> Bool {
  var crossings = 0
  for stretch in @stretches {
    if at.y < stretch.bounds.low.y or at.y > stretch.bounds.high.y { continue }
    corners = @corners_of(stretch)
    for i in 1..corners.size {
      if plane.is_beside(corners[i - 1], corners[i], at) { crossings += 1 }
    }
  }

  crossings % 2 == 1 and @nearest(at, margin) is none
}

// A place on a ring, by its side and how far along that it is.
pub type Place { side: Size, share: F64 }

// The place may come from any ring that has as many sides.
pub fn Border.point_at(self, place: Place) -> Point {
  @path[place.side].mix(@path[place.side + 1], place.share)
}

// Where the ring is nearest to a point, or none if that's out of reach.
pub fn Border.nearest(self, at: Point, reach: F64) -> Place? {
  var place: Place? = none, least = reach * reach
  for stretch in @stretches {
    if stretch.bounds.squared_gap(at) > least { continue }
    corners = @corners_of(stretch)
    for i in 1..corners.size {
      (from, to) = (corners[i - 1], corners[i])
      gap = plane.squared_gap(from, to, at)
      if gap <= least {
        share = plane.nearest_share(from, to, at)
        (place, least) = (Place { side: stretch.first + i - 1, share }, gap)
      }
    }
  }

  place
}

// The parts of a line that are inside. A part ends where the line does, or else on the ring.
pub fn Border.parts_of(self, line: [Point]) -> List<List<Point>> {
  var parts = List<List<Point>>(), part = List<Point>()
  for i in 1..line.size {
    var from = line[i - 1]
    for to in @meetings(from, line[i]) + [line[i]] {
      if @has(from.mix(to, 0.5)) {
        if part.is_empty() { part.push(from) }
        part.push(to)
      } else if not part.is_empty() {
        parts.push(replace(edit part, []))
      }

      from = to
    }
  }

  if not part.is_empty() { parts.push(part) }

  // A loop doesn't end where the pen went down, so its last part goes on into its first.
  if parts.size >= 2 and parts[parts.size - 1].last() == parts[0].first() {
    start = parts.remove(0)
    parts[parts.size - 1].extend(start[1..])
  }

  parts
}

// Where the way between two points meets the ring, in order, leaving out those two.
pub fn Border.meetings(self, from: Point, to: Point) -> List<Point> {
  (way, bounds) = (to - from, Bounds.around([from, to]))
  slack = hair * way.length()
  var shares = List<F64>()
  for stretch in @stretches {
    if not stretch.bounds.overlaps(bounds) { continue }
    corners = @corners_of(stretch)
    for i in 1..corners.size {
      (a, b) = (corners[i - 1] - from, corners[i] - from)
      (a_off, b_off) = (way.cross(a), way.cross(b))
      if a_off.abs() > slack and a_off * b_off >= 0.0 { continue }

      // A corner that's on the way counts too, since the ring may go along the way from there.
      met = if a_off.abs() <= slack { a } else { a.mix(b, a_off / (a_off - b_off)) }
      along = met.dot(way)
      if 0.0 < along < way.length_squared() { shares.push(along / way.length_squared()) }
    }
  }

  shares.sorted_by(share => share).map(share => from.mix(to, share))
}
