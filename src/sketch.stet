// What the illustrator drew, brought to a standard size, place and direction.
import ./outer_edge
import ./plane { Bounds, Point, point }

// One line of the sketch, in the sketch's own units.
pub data Stroke { points: List<Point>, is_closed: Bool = false }

// Why a sketch can't be used, in words for the person who drew it.
pub data BadSketch { message: Text }

// The outline is a stroke's outer edge. It has a positive area, and its bounds are centered on 0
// with a longer side of 1. The details are the other strokes, such as an eye or the rays of a fin.
pub type Sketch { pub readonly outline: List<Point>, pub readonly details: List<Stroke> }

// Below this share of its bounding square, an outline's area can't be told from rounding error.
const least_area = 1e-9

// The outline is the stroke that encloses the most.
pub fn Sketch.new(strokes: [Stroke]) -> Sketch {
  if strokes.any(stroke => stroke.points.any(p => not p.is_finite())) { fail too_large() }

  var others = strokes.filter(stroke => stroke.points.size >= 2)
  Largest { index, edge } = largest(others)
  if edge.is_empty() { fail no_area() }

  others.remove(index)
  bounds = Bounds.around(edge)
  as_drawn = standardized(edge, bounds)
  var outline = snapped(as_drawn)

  // Snapping can give a straight line an area, and can take a sliver's away.
  check_area(as_drawn)
  check_area(outline)
  if plane.signed_area(outline) < 0.0 { outline.reverse() }

  // A stroke that strays far from the outline is a frame or a signature.
  details = others
    .map(stroke => detail(stroke, bounds))
    .filter(stroke => stroke.points.all(p => p.max_abs_component() <= 1.0))
  Sketch { outline, details }
}

// A stroke's position in the sketch, and its outer edge.
data Largest { index: Size, edge: List<Point> }

// Of strokes that enclose as much as each other, such as two wings, it's the first. The last bits
// of their areas depend on where they were drawn, and mustn't decide.
const as_much = 0.999_999

fn largest(strokes: [Stroke]) -> Largest {
  rooms = strokes.map(stroke => Bounds.around(stroke.points).area())
  var measured = List<(Largest, F64)>(), most = 0.0
  for index in List.filled_by(strokes.size, i => i).sorted_by(i => -rooms[i]) {
    // Shading can be slow to untangle, and needn't be if its bounds are too small for it to win.
    if strokes[index].points.size < 3 or rooms[index] < as_much * most { continue }
    if not rooms[index].is_finite() { fail too_large() }

    edge = outer_edge.of(strokes[index].points)
    area = plane.signed_area(edge).abs()
    if not area.is_finite() { fail too_large() }

    most = max(most, area)
    measured.push((Largest { index, edge }, area))
  }

  contenders =
    measured.filter_map(((stroke, area)) => if area >= as_much * most { stroke } else { none })
  contenders.min_by(stroke => stroke.index) else fail no_outline()
}

// A stroke that goes around and ends where it began is closed, whether or not the file says so.
fn detail(stroke: Stroke, outline: Bounds) -> Stroke {
  points = snapped(standardized(stroke.points, outline))
  comes_back = points.size > 3 and points.first() == points.last()
  Stroke { points, is_closed: stroke.is_closed or comes_back }
}

fn standardized(points: [Point], outline: Bounds) -> List<Point> {
  points.map(p => (p - outline.center()) / outline.longer_side())
}

// Scaling or moving a sketch changes the last bits of its standardized points, and those would
// settle the search's ties, which a symmetric sketch is full of. Snapping takes them away.
fn snapped(points: [Point]) -> List<Point> { points.map(p => point(snap(p.x), snap(p.y))) }

// This is about as fine as a tile's grid.
const snap_steps = 1_048_576

// With an offset of just a half, a curve in a sketch that's 512 wide could land on the line
// between two steps, where the last bit would decide after all.
fn snap(value: F64) -> F64 {
  (value * F64(snap_steps) + 15.0 / 32.0).floor() / F64(snap_steps)
}

fn check_area(outline: [Point]) {
  area = plane.signed_area(outline)
  if area.is_nan() or area.abs() < least_area { fail no_area() }
}

fn no_area() -> BadSketch { BadSketch { message: "the outline encloses no area" } }

fn no_outline() -> BadSketch {
  BadSketch { message: "there's no outline, which needs at least three points" }
}

fn too_large() -> BadSketch {
  BadSketch { message: "the coordinates are too large to work with" }
}
