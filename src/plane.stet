// Points and polygons with float coordinates. A ring is a polygon whose last point joins its first.
import vectors

pub type Point = vectors.Vec2<F64>

pub fn point(x: F64, y: F64) -> Point { vectors.vec2(x, y) }

// Positive if the ring runs from the x axis toward the y axis, and negative if it runs the other
// way.
pub fn signed_area(ring: [Point]) -> F64 {
  var twice = 0.0
  for i in 2..ring.size { twice += (ring[i - 1] - ring[0]).cross(ring[i] - ring[0]) }
  twice / 2.0
}

pub data Bounds { low: Point, high: Point }

pub fn Bounds.around(points: [Point]) -> Bounds {
  require points.size > 0

  var low = points[0], high = points[0]
  for each_point in points {
    low = low.min(each_point)
    high = high.max(each_point)
  }

  Bounds { low, high }
}

pub fn Bounds.center(self) -> Point { @low.mix(@high, 0.5) }

pub fn Bounds.longer_side(self) -> F64 { (@high - @low).max_abs_component() }

// The center of the area that a ring encloses, which mustn't be 0.
pub fn centroid(ring: [Point]) -> Point {
  require ring.size >= 3

  var sum = point(0, 0)
  for i in 2..ring.size {
    (a, b) = (ring[i - 1] - ring[0], ring[i] - ring[0])
    sum += (a + b) * a.cross(b)
  }

  ring[0] + sum / (6.0 * signed_area(ring))
}
