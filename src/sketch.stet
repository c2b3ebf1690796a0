// The illustrator's drawing, brought to a standard size, place and direction.
import ./plane { Bounds, Point }

// One line of the drawing, in the drawing's own units.
pub data Stroke { points: List<Point>, is_closed: Bool = false }

// Why a drawing can't be used, in words for the person who drew it.
pub data BadSketch { message: Text }

// The outline has a positive area, and its bounds are centered on 0 with a longer side of 1.
// The details are the other strokes, such as an eye or the rays of a fin.
pub type Sketch { pub readonly outline: List<Point>, pub readonly details: List<Stroke> }

// Below this share of its bounding square, an outline's area can't be told from rounding error.
const least_area = 1e-9

// Loops that all but cancel put the center of area far off the page, and tiles are laid there. Past
// this many times the area's square root, their distance in millionths wouldn't fit in an Int.
const farthest_center = 9e12

// The outline is the stroke that encloses the most.
pub fn Sketch.new(strokes: [Stroke]) -> Sketch {
  if strokes.any(stroke => stroke.points.any(p => not p.is_finite())) { fail too_large() }

  var others = strokes.filter(stroke => stroke.points.size >= 2)
  index = others.find_max_by(
    stroke => (stroke.points.size >= 3, plane.signed_area(stroke.points).abs())
  ) else fail no_outline()
  largest = others.remove(index)
  if largest.points.size < 3 { fail no_outline() }
  if not plane.signed_area(largest.points).is_finite() { fail too_large() }

  bounds = Bounds.around(largest.points)
  var outline = standardized(largest.points, bounds)
  area = plane.signed_area(outline)
  if area.is_nan() or area.abs() < least_area {
    fail BadSketch { message: "the outline encloses no area" }
  }

  if plane.centroid(outline).length() > farthest_center * area.abs().sqrt() {
    fail BadSketch { message: "the outline's loops run opposite ways, and their areas cancel out" }
  }

  if area < 0.0 { outline.reverse() }

  // A stroke that strays far from the outline is a frame or a signature.
  details = others
    .map(stroke => Stroke { ..stroke, points: standardized(stroke.points, bounds) })
    .filter(stroke => stroke.points.all(p => p.max_abs_component() <= 1.0))
  Sketch { outline, details }
}

fn standardized(points: [Point], outline: Bounds) -> List<Point> {
  points.map(p => (p - outline.center()) / outline.longer_side())
}

fn no_outline() -> BadSketch {
  BadSketch { message: "there's no outline, which needs at least three points" }
}

fn too_large() -> BadSketch {
  BadSketch { message: "the coordinates are too large to work with" }
}
