// Carries a sketch's eyes, gills and feathers onto a tile, bending them as the outline was bent.
import ./border { Border }
import ./plane { Bounds, Point, point }
import ./sketch { Stroke }

// These are shares of the sketch's longer side.
const largest_dot = 0.08
const longest_piece = 0.015

// A small closed stroke, such as an eye.
pub fn is_dot(stroke: Stroke) -> Bool {
  stroke.is_closed and Bounds.around(stroke.points).longer_side() <= largest_dot
}

// Each point of the ring `from` went to the same point of `to`. Whatever lies outside either ring
// is cut away, so that no detail is drawn on a neighboring tile.
pub fn carry(strokes: [Stroke], from: [Point], to: [Point]) -> List<Stroke> {
  require from.size == to.size

  tile = Border(to)
  var carried = List<Stroke>()
  for stroke in strokes {
    if is_dot(stroke) {
      // A dot keeps its shape, since a squashed eye spoils a face.
      center = Bounds.around(stroke.points).center()
      moved = warp(center, from, to) else continue
      points = stroke.points.map(at => at - center + moved)
      rim = points + points[..1]
      if tile.parts_of(rim) == [rim] { carried.push(Stroke { points, is_closed: true }) }
    } else {
      for run in in_pieces(stroke).map(at => warp(at, from, to)).split_where(at => at is none) {
        for points in take tile.parts_of(run.filter_map(at => at)) {
          carried.push(Stroke { points })
        }
      }
    }
  }

  carried
}

// A stroke's points, with more between them so that a straight line can bend.
fn in_pieces(stroke: Stroke) -> List<Point> {
  var points: List<Point> = [stroke.points[0]]
  for i in 1..stroke.points.size + if stroke.is_closed { 1 } else { 0 } {
    (start, end) = (stroke.points[i - 1], stroke.points[i % stroke.points.size])
    count = ((end - start).length() / longest_piece).ceil().to_int()
      else panic("details are near the outline")
    for piece in 1..=count { points.push(start.mix(end, F64(piece) / F64(count))) }
  }

  points
}

// Moves a point by its mean value coordinates, which blend the ring's points smoothly. Returns none
// unless it starts and ends inside. On the ring itself the weights aren't finite, and it's lost
// too.
fn warp(at: Point, from: [Point], to: [Point]) -> Point? {
  if not plane.contains(from, at) { return none }

  var sum = point(0, 0), total = 0.0
  for i in 0..from.size {
    next = (i + 1) % from.size
    (a, b) = (from[i] - at, from[next] - at)
    tan_of_half_angle = a.cross(b) / (a.length() * b.length() + a.dot(b))
    sum += (to[i] / a.length() + to[next] / b.length()) * tan_of_half_angle
    total += (1.0 / a.length() + 1.0 / b.length()) * tan_of_half_angle
  }

  moved = sum / total
  if moved.is_finite() and plane.contains(to, moved) { moved } else { none }
}
