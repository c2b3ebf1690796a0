// The illustrator's drawing, brought to a standard size, place and direction.
import ./plane { Bounds, Point, point }

// One line of the drawing, in the drawing's own units.
pub data Stroke { points: List<Point>, is_closed: Bool = false }

// Why a drawing can't be used, in words for the person who drew it.
pub data BadSketch { message: Text }

// The outline has a positive area, and its bounds are centered on 0 with a longer side of 1.
// The details are the other strokes, such as an eye or the rays of a fin.
pub type Sketch { pub readonly outline: List<Point>, pub readonly details: List<Stroke> }

// Below this share of its bounding square, an outline's area can't be told from rounding error.
const least_area = 1e-9

// Loops that all but cancel put the center of area far off the page, and tiles are laid there. Past
// this many times the area's square root, their distance in millionths wouldn't fit in an Int.
const farthest_center = 9e12

// The outline is the stroke that encloses the most.
pub fn Sketch.new(strokes: [Stroke]) -> Sketch {
  if strokes.any(stroke => stroke.points.any(p => not p.is_finite())) { fail too_large() }

  var others = strokes.filter(stroke => stroke.points.size >= 2)
  largest = others.remove(outline_index(others))
  bounds = Bounds.around(largest.points)
  as_drawn = standardized(largest.points, bounds)
  var outline = snapped(as_drawn)

  // Snapping can give a straight line an area, and can take a sliver's away.
  check_area(as_drawn)
  check_area(outline)
  if plane.signed_area(outline) < 0.0 { outline.reverse() }

  // A stroke that strays far from the outline is a frame or a signature.
  details = others
    .map(stroke => detail(stroke, bounds))
    .filter(stroke => stroke.points.all(p => p.max_abs_component() <= 1.0))
  Sketch { outline, details }
}

// Of strokes that enclose as much as each other, such as two wings, it's the first. The last bits
// of their areas depend on where they were drawn, and mustn't decide.
fn outline_index(strokes: [Stroke]) -> Size {
  areas = strokes.map(stroke => plane.enclosed_area(stroke.points))
  if areas.any(area => not area.is_finite()) { fail too_large() }

  most = areas.max() else fail no_outline()
  for index, stroke in strokes {
    if stroke.points.size >= 3 and areas[index] >= 0.999_999 * most { return index }
  }

  fail no_outline()
}

// A stroke that goes around and ends where it began is closed, whether or not the file says so.
fn detail(stroke: Stroke, outline: Bounds) -> Stroke {
  points = snapped(standardized(stroke.points, outline))
  comes_back = points.size > 3 and points.first() == points.last()
  Stroke { points, is_closed: stroke.is_closed or comes_back }
}

fn standardized(points: [Point], outline: Bounds) -> List<Point> {
  points.map(p => (p - outline.center()) / outline.longer_side())
}

// Scaling or moving a drawing changes the last bits of its standardized points, and those would
// settle the search's ties, which a symmetric sketch is full of. Snapping takes them away.
fn snapped(points: [Point]) -> List<Point> { points.map(p => point(snap(p.x), snap(p.y))) }

// This is about as fine as a tile's grid.
const snap_steps = 1_048_576

// With an offset of just a half, a curve in a drawing that's 512 wide could land on the line
// between two steps, where the last bit would decide after all.
fn snap(value: F64) -> F64 {
  (value * F64(snap_steps) + 15.0 / 32.0).floor() / F64(snap_steps)
}

fn check_area(outline: [Point]) {
  area = plane.signed_area(outline)
  if area.is_nan() or area.abs() < least_area {
    fail BadSketch { message: "the outline encloses no area" }
  }

  if plane.centroid(outline).length() > farthest_center * area.abs().sqrt() {
    fail BadSketch { message: "the outline's loops run opposite ways, and their areas cancel out" }
  }
}

fn no_outline() -> BadSketch {
  BadSketch { message: "there's no outline, which needs at least three points" }
}

fn too_large() -> BadSketch {
  BadSketch { message: "the coordinates are too large to work with" }
}
