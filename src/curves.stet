// Turns curves into short straight lines. No list includes its curve's starting point.
import math { tau }
import ./plane { Affine, Point, point }

const steps_per_curve = 24

pub fn cubic(start: Point, first: Point, second: Point, end: Point) -> List<Point> {
  List.filled_by(steps_per_curve, step => {
    t = F64(step + 1) / F64(steps_per_curve)
    s = 1.0 - t
    start * (s * s * s) + first * (3.0 * s * s * t) + second * (3.0 * s * t * t) + end * (t * t * t)
  })
}

pub fn quadratic(start: Point, control: Point, end: Point) -> List<Point> {
  cubic(start, start.mix(control, 2.0 / 3.0), end.mix(control, 2.0 / 3.0), end)
}

// Part of the ellipse that `shape` makes of the unit circle.
pub fn ellipse(shape: Affine, from: F64 = 0.0, sweep: F64 = tau) -> List<Point> {
  List.filled_by(2 * steps_per_curve, step => {
    angle = from + sweep * F64(step + 1) / F64(2 * steps_per_curve)
    shape.apply(point(angle.cos(), angle.sin()))
  })
}

// An arc as SVG gives it: by its ellipse, and which of the four that join two points is meant.
pub data Arc { radii: Point, degrees: F64, is_large: Bool, is_forward: Bool }

pub fn Arc.between(self, start: Point, end: Point) -> List<Point> {
  if start == end or @radii.x == 0.0 or @radii.y == 0.0 { return [end] }

  // Work where the ellipse is a circle. One that's too small to reach grows until it does.
  shape = Affine.rotation(@degrees.to_radians()).after(Affine.scaling(@radii.abs()))
  (from, to) = (shape.inverse().apply(start), shape.inverse().apply(end))
  half = (to - from) / 2.0

  // An arc that's within rounding of half a circle is taken as one. The square root below would
  // magnify that rounding, which depends on where the arc was drawn.
  radius = if half.length() > 1.0 - 1e-9 { half.length() } else { 1.0 }
  side = if @is_large == @is_forward { -1.0 } else { 1.0 }
  height = side * (radius.powi(2) - half.length().powi(2)).sqrt()
  center = from + half + point(-half.y, half.x) * (height / half.length())

  (a, b) = (from - center, to - center)
  ahead = a.cross(b).atan2(a.dot(b)).floor_mod(tau)
  circle = Affine { ..Affine.scaling(point(radius, radius)), origin: center }
  ellipse(shape.after(circle), a.y.atan2(a.x), if @is_forward { ahead } else { ahead - tau })
}
