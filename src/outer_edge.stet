// The edge that scissors would cut around a closed line, however it crosses or retraces itself.
import parallel
import ./grid { Spot, spot }
import ./plane { Bounds, Point }
import ./sides { Side, SideIndex }
import ./walk

// A ring that doesn't cross or touch itself is its own edge. Otherwise the edge touches itself
// where loops meet, and goes both ways along a line that joins two loops. It has no points if the
// ring shuts nothing in. The ring's bounds have to have a finite size.
pub fn of(ring: [Point]) -> List<Point> {
  require ring.size > 0

  bounds = Bounds.around(ring)
  size = bounds.longer_side()
  if size == 0.0 { return [] }

  spots = ring.map(at => on_grid((at - bounds.low) / size))
  drawn = List
    .filled_by(spots.size, i => Side { from: spots[i], to: spots[(i + 1) % spots.size] })
    .filter(side => side.from != side.to)
  if drawn.size < 3 { return [] }
  if not touches_itself(drawn) { return copy ring }

  var first_visits = Map<Spot, Size>()
  for visit, at in spots { _ = first_visits.get_or_insert(at, visit) }

  pieces = pieces_of(drawn)
  stops = walk.around(pieces.keys()).map(leg => Stop {
    at: leg.first_point(),
    visit: if leg.first_corner() is some(corner) { first_visits.get(corner) } else { none },
    side: pieces.get(undirected(leg.side)) else panic("the walk keeps to the pieces"),
  })

  in_pen_order(trimmed(stops)).map(stop => {
    if stop.visit is some(visit) { ring[visit] } else { bounds.low + stop.at / steps * size }
  })
}

const steps = F64(sides.extent)

// As in a sketch's snapping, the offset keeps round numbers off the line between two steps.
fn on_grid(share: Point) -> Spot {
  scaled = share.map(value => value * steps - 1.0 / 32.0)
  spot(grid.whole(scaled.x), grid.whole(scaled.y))
}

// Unlike a tile's crossing check, this allows for rounding, and doesn't try every pair of sides.
fn touches_itself(ring: [Side]) -> Bool {
  index = SideIndex(ring)
  touching = parallel.find_where(ring, side => {
    near = index.near(side.from.in_steps(), side.to.in_steps())
    near.count(other => other.from == side.from) > 1
      or near.any(other => side.passes(other.from) or side.crosses(other))
  })

  touching is not none
}

// Cuts the sides wherever they pass a corner, so that lines which touched in the sketch still do
// after rounding. Each piece is there once, with the number of the first side that drew it.
fn pieces_of(drawn: [Side]) -> Map<Side, Size> {
  distinct = Set.of(drawn.map(side => undirected(side))).keys()
  index = SideIndex(distinct)
  var pieces = Map<Side, Size>()
  for number, side in distinct {
    var corners: List<Spot> = [side.from, side.to]
    for other in index.near(side.from.in_steps(), side.to.in_steps()) {
      for at in [other.from, other.to] {
        if side.passes(at) { corners.push(at) }
      }
    }

    corners.sort_by(at => (side.heading().dot(at), at.x, at.y))
    corners.dedup()
    for i in 1..corners.size {
      _ = pieces.get_or_insert(undirected(Side { from: corners[i - 1], to: corners[i] }), number)
    }
  }

  pieces
}

fn undirected(side: Side) -> Side {
  if (side.from.x, side.from.y) < (side.to.x, side.to.y) { side } else { side.reversed() }
}

// A point of the edge, in steps. `visit` is where the ring first has it, and is none for a
// crossing. `side` is the number of the piece that the edge goes on along.
data Stop { at: Point, visit: Size?, side: Size }

// Takes off the whiskers, which have no width, and the points that other lines left along a side.
fn trimmed(stops: [Stop]) -> List<Stop> {
  var kept = List<Stop>()
  for next in stops {
    while kept.size >= 2 and is_needless(kept[kept.size - 2], kept[kept.size - 1], next) {
      _ = kept.pop()
    }

    kept.push(next)
  }

  // The same goes for where the two ends join.
  var ring = kept[..]
  while ring.size >= 3 {
    last = ring.size - 1
    if is_needless(ring[last - 1], ring[last], ring[0]) {
      ring = ring[..last]
    } else if is_needless(ring[last], ring[0], ring[1]) {
      ring = ring[1..]
    } else {
      return copy ring
    }
  }

  []
}

fn is_needless(before: Stop, stop: Stop, after: Stop) -> Bool {
  (coming, going) = (stop.at - before.at, after.at - stop.at)
  longest = max(max(coming.length(), going.length()), (coming + going).length())
  is_in_line = coming.cross(going).abs() <= F64(sides.slack) * longest

  // A point partway along a straight stretch stays if it was there the first time that was drawn.
  is_original = stop.visit is some(visit) and (visit == 0 or (stop.side - before.side).abs() == 1)
  is_in_line and (coming.dot(going) <= 0.0 or not is_original)
}

// Starts where the pen was first, and goes the way that it went. So an outline that's retraced
// gives its first lap, point for point, and the search settles its ties as it would for that lap.
fn in_pen_order(edge: [Stop]) -> List<Stop> {
  start = edge.find_min_by(stop => stop.lateness()) else return []
  var ordered = edge[start..] + edge[..start]
  if ordered[ordered.size - 1].lateness() < ordered[1].lateness() { ordered[1..].reverse() }
  ordered
}

fn Stop.lateness(self) -> Int { @visit else Int.max_value() }
