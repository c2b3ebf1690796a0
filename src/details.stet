// Carries a sketch's eyes, gills and feathers onto a tile, bending them as the outline was bent.
import ./border { Border }
import ./plane { Bounds, Point, point }
import ./sketch { Stroke }

// These are shares of the sketch's longer side. A point that's nearer to the outline than `clear`
// is taken to be on it, which allows for a curve's being read as straight lines.
const largest_dot = 0.08
const longest_piece = 0.015
const clear = 0.002

// A small closed stroke, such as an eye.
pub fn is_dot(stroke: Stroke) -> Bool { stroke.is_closed and extent(stroke) <= largest_dot }

fn extent(stroke: Stroke) -> F64 { Bounds.around(stroke.points).longer_side() }

// The ring `from` has some points of the sketch's outline, and each went to the same point of `to`.
// Whatever lies outside either ring is cut away, so that no detail is drawn on a neighboring tile.
pub fn carry(strokes: [Stroke], outline: [Point], from: [Point], to: [Point]) -> List<Stroke> {
  require from.size == to.size

  bend = Bend { from, to, outline: Border(outline), source: Border(from), tile: Border(to) }
  var carried = List<Stroke>()
  for stroke in strokes {
    // A tap of the pen has no length to bend.
    if is_dot(stroke) or extent(stroke) == 0.0 {
      if bend.dot(stroke) is some(dot) { carried.push(dot) }
    } else {
      carried.append(bend.lines(stroke))
    }
  }

  carried
}

// `source` is the border of `from`, and `tile` is that of `to`.
type Bend { from: [Point], to: [Point], outline: Border, source: Border, tile: Border }

// A dot keeps its shape, since a squashed eye spoils a face. Returns none if it doesn't fit.
fn Bend.dot(self, stroke: Stroke) -> Stroke? {
  center = Bounds.around(stroke.points).center()
  if not @source.has(center) { return none }

  moved = try @warp(center)
  points = stroke.points.map(at => at - center + moved)
  rim = points + points[..1]
  if @tile.parts_of(rim) == [rim] { Stroke { ..stroke, points } } else { none }
}

// The source's edge goes to the tile's, so a line that's cut off at one ends on the other.
fn Bend.lines(self, stroke: Stroke) -> List<Stroke> {
  var parts = @source.parts_of(in_pieces(stroke))

  // A loop has no ends to draw out, and a speck has to stay a speck.
  if not stroke.is_closed and extent(stroke) > clear {
    parts = parts.filter_map(part => @drawn_out(part))
  }

  parts
    .flat_map(part => @tile.parts_of(part.filter_map(at => @warp(at))))
    .map(points => Stroke { points })
}

// The source cuts across the outline's nooks, so a line can end on the outline or beyond it, and
// still fall short of the source's edge. This draws it out to there. Returns none for a line that
// never gets clear of the outline, such as the root of a whisker.
fn Bend.drawn_out(self, line: [Point]) -> List<Point>? {
  last = line.size - 1
  (head, tail) = (@way_out(line[1], line[0]), @way_out(line[last - 1], line[last]))
  if head.is_empty() and tail.is_empty() { return copy line }

  middles = List.filled_by(last, i => line[i].mix(line[i + 1], 0.5))
  if (line + middles).any(at => @outline.has(at, clear)) { head + line + tail } else { none }
}

// The point to add after a line's end, if it needs one. The line goes straight on, unless that's
// over three times as far as the shortest way to the edge.
fn Bend.way_out(self, before: Point, end: Point) -> List<Point> {
  if not @source.has(end) or @outline.has(end, clear) { return [] }

  nearest = (@source.nearest(end, F64.infinity()) else panic("it has sides")).on(@from)
  ahead = end + (end - before).normalize_or_zero() * (3.0 * (nearest - end).length())
  [@source.meetings(end, ahead).first() else nearest]
}

// A stroke's points, with more between them so that a straight line can bend.
fn in_pieces(stroke: Stroke) -> List<Point> {
  var points: List<Point> = [stroke.points[0]]
  for i in 1..stroke.points.size + if stroke.is_closed { 1 } else { 0 } {
    (start, end) = (stroke.points[i - 1], stroke.points[i % stroke.points.size])
    count = ((end - start).length() / longest_piece).ceil().to_int()
      else panic("details are near the outline")
    for piece in 1..=count { points.push(start.mix(end, F64(piece) / F64(count))) }
  }

  points
}

// Nearer to a side than this, its weight below is lost in rounding.
const on_side = 1e-7

// Moves a point by its mean value coordinates, which blend the ring's points smoothly. A point on a
// side keeps its place along that side. Returns none where the weights cancel, as they can if the
// source crosses itself.
fn Bend.warp(self, at: Point) -> Point? {
  if @source.nearest(at, on_side) is some(place) { return place.on(@to) }

  var sum = point(0, 0), total = 0.0
  for i in 0..@from.size {
    next = (i + 1) % @from.size
    (a, b) = (@from[i] - at, @from[next] - at)
    tan_of_half_angle = a.cross(b) / (a.length() * b.length() + a.dot(b))
    sum += (@to[i] / a.length() + @to[next] / b.length()) * tan_of_half_angle
    total += (1.0 / a.length() + 1.0 / b.length()) * tan_of_half_angle
  }

  moved = sum / total
  if moved.is_finite() { moved } else { none }
}
