// The illustrator's drawing, brought to a standard size, place and direction.
import ./plane { Bounds, Point }

// One line of the drawing, in the drawing's own units.
pub data Stroke { points: List<Point>, is_closed: Bool = false }

// Why a drawing can't be used, in words for the person who drew it.
pub data BadSketch { message: Text }

// The outline has a positive area, and its bounds are centered on 0 with a longer side of 1.
pub type Sketch { pub readonly outline: List<Point> }

// Below this share of its bounding square, an outline's area can't be told from rounding error.
const least_area = 1e-9

// The outline is the stroke that encloses the most.
pub fn Sketch.new(strokes: [Stroke]) -> Sketch {
  if strokes.any(stroke => stroke.points.any(p => not p.is_finite())) { fail too_large() }

  drawn = strokes.filter(stroke => stroke.points.size >= 3)
  largest = drawn.max_by(stroke => plane.signed_area(stroke.points).abs())
    else fail BadSketch { message: "there's no outline, which needs at least three points" }
  if not plane.signed_area(largest.points).is_finite() { fail too_large() }

  bounds = Bounds.around(largest.points)
  var outline = largest.points.map(p => (p - bounds.center()) / bounds.longer_side())
  area = plane.signed_area(outline)
  if area.is_nan() or area.abs() < least_area {
    fail BadSketch { message: "the outline encloses no area" }
  }

  if area < 0.0 { outline.reverse() }
  Sketch { outline }
}

fn too_large() -> BadSketch {
  BadSketch { message: "the coordinates are too large to work with" }
}
