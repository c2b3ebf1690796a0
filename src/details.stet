// Carries a sketch's eyes, gills and feathers onto a tile, bending them as the outline was bent.
import ./border { Border }
import ./candidate { Candidate }
import ./plane { Bounds, Point, point }
import ./sketch { Sketch, Stroke }

// These are shares of the sketch's longer side. A point that's within the contact distance of the
// outline is taken to be on it, which allows for a curve's being read as straight lines.
const largest_eye = 0.08
const longest_piece = 0.015
const contact_distance = 0.002

// The sketch's details, as they lie on a tile. None reaches onto a neighboring tile.
pub fn carry(sketch: Sketch, found: Candidate) -> List<Stroke> {
  bend = Bend(sketch.outline, found.sources, found.outline)
  sketch.details.flat_map(stroke => bend.carry(stroke))
}

// An eye is a small closed stroke, and a hoop is any larger one. A tap of the pen has no length,
// and a speck is too short to tell whether it was drawn to the outline.
pub type Kind = eye | hoop | tap | speck | line

pub fn kind_of(stroke: Stroke) -> Kind {
  extent = Bounds.around(stroke.points).longer_side()
  if stroke.is_closed {
    return if extent <= largest_eye { :eye } else { :hoop }
  }

  if extent == 0.0 { :tap } else if extent <= contact_distance { :speck } else { :line }
}

// `outline` is the sketch's. `source` has some of its points, and each went to the same point of
// `tile`.
type Bend { outline: Border, source: Border, tile: Border }

fn Bend.new(outline: [Point], source: [Point], tile: [Point]) -> Bend {
  require source.size == tile.size

  Bend { outline: Border(outline), source: Border(source), tile: Border(tile) }
}

// What becomes of one stroke, which may be cut into several or left out.
fn Bend.carry(self, stroke: Stroke) -> List<Stroke> {
  match kind_of(stroke) {
    // A squashed eye spoils a face, and a tap has no length to bend.
    :eye | :tap => if @moved_whole(stroke) is some(moved) { [moved] } else { [] }

    // A hoop has no ends to draw out, and a speck has to stay a speck.
    :hoop | :speck => @parts_in_source(stroke).flat_map(part => @bent(part))

    :line => @parts_in_source(stroke).flat_map(part => {
      to_edge = @drawn_out(part)
      is_whisker_root = to_edge.size > part.size and not @gets_well_inside(part)
      if is_whisker_root { [] } else { @bent(to_edge) }
    })
  }
}

// Keeps the stroke's shape. Returns none if it doesn't fit in the tile.
fn Bend.moved_whole(self, stroke: Stroke) -> Stroke? {
  center = Bounds.around(stroke.points).center()
  if not @source.has(center) { return none }

  moved = try @warp(center)
  points = stroke.points.map(at => at - center + moved)
  rim = points + points[..1]
  if @tile.parts_of(rim) == [rim] { Stroke { ..stroke, points } } else { none }
}

// The source's edge goes to the tile's, so a line that's cut off at one ends on the other.
fn Bend.parts_in_source(self, stroke: Stroke) -> List<List<Point>> {
  @source.parts_of(in_pieces(stroke))
}

// Bending can take some of a line outside the tile, so it's cut off again there.
fn Bend.bent(self, line: [Point]) -> List<Stroke> {
  @tile.parts_of(line.filter_map(at => @warp(at))).map(points => Stroke { points })
}

// The source cuts across the outline's nooks, so a line can end on the outline or beyond it, and
// still fall short of the source's edge. This draws it out to there.
fn Bend.drawn_out(self, line: [Point]) -> List<Point> {
  last = line.size - 1
  var longer = copy line
  if @way_out(line[1], line[0]) is some(head) { longer.insert(0, head) }
  if @way_out(line[last - 1], line[last]) is some(tail) { longer.push(tail) }
  longer
}

// The point to add after a line's end, if it needs one. The line goes straight on, unless that's
// over three times as far as the shortest way to the edge.
fn Bend.way_out(self, before: Point, end: Point) -> Point? {
  if not @source.has(end) or @is_well_inside(end) { return none }

  nearest = @source.point_at(@source.nearest(end, F64.infinity()) else panic("it has sides"))
  ahead = end + (end - before).normalize_or_zero() * (3.0 * (nearest - end).length())
  @source.meetings(end, ahead).first() else nearest
}

fn Bend.is_well_inside(self, at: Point) -> Bool { @outline.has(at, contact_distance) }

fn Bend.gets_well_inside(self, line: [Point]) -> Bool {
  middles = List.filled_by(line.size - 1, i => line[i].mix(line[i + 1], 0.5))
  (line + middles).any(at => @is_well_inside(at))
}

// A stroke's points, with more between them so that a straight line can bend.
fn in_pieces(stroke: Stroke) -> List<Point> {
  var points: List<Point> = [stroke.points[0]]
  for i in 1..stroke.points.size + if stroke.is_closed { 1 } else { 0 } {
    (start, end) = (stroke.points[i - 1], stroke.points[i % stroke.points.size])
    count = ((end - start).length() / longest_piece).ceil().to_int()
      else panic("details are near the outline")
    for piece in 1..=count { points.push(start.mix(end, F64(piece) / F64(count))) }
  }

  points
}

// Nearer to a side than this, its weight below is lost in rounding.
const on_side = 1e-7

// Moves a point by its mean value coordinates, which blend the ring's points smoothly. A point on a
// side keeps its place along that side. Returns none where the weights cancel, as they can if the
// source crosses itself.
fn Bend.warp(self, at: Point) -> Point? {
  if @source.nearest(at, on_side) is some(place) { return @tile.point_at(place) }

  var sum = point(0, 0), total = 0.0
  for i in 1..@source.path.size {
    (a, b) = (@source.path[i - 1] - at, @source.path[i] - at)
    tan_of_half_angle = a.cross(b) / (a.length() * b.length() + a.dot(b))
    sum += (@tile.path[i - 1] / a.length() + @tile.path[i] / b.length()) * tan_of_half_angle
    total += (1.0 / a.length() + 1.0 / b.length()) * tan_of_half_angle
  }

  moved = sum / total
  if moved.is_finite() { moved } else { none }
}
