// Points and polygons with float coordinates. A ring is a polygon whose last point joins its first.
import vectors

pub type Point = vectors.Vec2<F64>

pub fn point(x: F64, y: F64) -> Point { vectors.vec2(x, y) }

// Positive if the ring runs from the x axis toward the y axis, and negative if it runs the other
// way.
pub fn signed_area(ring: [Point]) -> F64 {
  var twice = 0.0
  for i in 2..ring.size { twice += (ring[i - 1] - ring[0]).cross(ring[i] - ring[0]) }
  twice / 2.0
}

// Whether a point is inside a ring, by the even-odd rule.
pub fn contains(ring: [Point], at: Point) -> Bool {
  var is_inside = false
  for i, a in ring {
    if is_beside(a, ring[(i + 1) % ring.size], at) { is_inside = not is_inside }
  }

  is_inside
}

// Whether the side from a to b is crossed by going from a point in the direction of the x axis.
pub fn is_beside(a: Point, b: Point, at: Point) -> Bool {
  (a.y > at.y) != (b.y > at.y) and at.x < a.x + (b.x - a.x) * (at.y - a.y) / (b.y - a.y)
}

// How far along the side from a to b it's nearest to a point, from 0 to 1.
pub fn nearest_share(a: Point, b: Point, at: Point) -> F64 {
  square = (b - a).length_squared()
  if square > 0.0 { ((at - a).dot(b - a) / square).clamp(0, 1) } else { 0.0 }
}

// The square of the gap from a point to the side from a to b.
pub fn squared_gap(a: Point, b: Point, at: Point) -> F64 {
  (a.mix(b, nearest_share(a, b, at)) - at).length_squared()
}

// Points that are equally far apart along a ring, starting from its first. It has to have a length.
pub fn evenly_spaced(ring: [Point], count: Size) -> List<Point> {
  path = ring + ring[..1]
  var lengths: List<F64> = [0.0]
  for i in 1..path.size {
    lengths.push(lengths[i - 1] + (path[i] - path[i - 1]).length())
  }

  List.filled_by(count, i => {
    along = lengths[ring.size] * F64(i) / F64(count)
    end = lengths.partition_point(length => length <= along)
    path[end - 1].mix(path[end], (along - lengths[end - 1]) / (lengths[end] - lengths[end - 1]))
  })
}

pub data Bounds { low: Point, high: Point }

pub fn Bounds.around(points: [Point]) -> Bounds {
  require points.size > 0

  var low = points[0], high = points[0]
  for each_point in points {
    low = low.min(each_point)
    high = high.max(each_point)
  }

  Bounds { low, high }
}

pub fn Bounds.center(self) -> Point { @low.mix(@high, 0.5) }

pub fn Bounds.overlaps(self, other: Bounds) -> Bool {
  @low.x <= other.high.x
    and other.low.x <= @high.x
    and @low.y <= other.high.y
    and other.low.y <= @high.y
}

// Whether any of the area that a ring encloses is within the bounds.
pub fn Bounds.meets(self, ring: [Point]) -> Bool {
  for i, from in ring {
    to = ring[(i + 1) % ring.size]

    // A slanting side can pass by a corner, though its own bounds overlap these.
    across = (to - from).perpendicular()
    is_in_line = across.dot(@center() - from).abs() <= across.abs().dot(@high - @low) / 2.0
    if is_in_line and Bounds.around([from, to]).overlaps(self) { return true }
  }

  contains(ring, @center())
}

// It's 0 for a point that's inside.
pub fn Bounds.squared_gap(self, at: Point) -> F64 {
  (at - at.max(@low).min(@high)).length_squared()
}

pub fn Bounds.longer_side(self) -> F64 { (@high - @low).max_abs_component() }

pub fn Bounds.area(self) -> F64 { (@high.x - @low.x) * (@high.y - @low.y) }

// The center of the area that a ring encloses, which mustn't be 0.
pub fn centroid(ring: [Point]) -> Point {
  require ring.size >= 3

  var sum = point(0, 0)
  for i in 2..ring.size {
    (a, b) = (ring[i - 1] - ring[0], ring[i] - ring[0])
    sum += (a + b) * a.cross(b)
  }

  ring[0] + sum / (6.0 * signed_area(ring))
}

// A map that takes (1, 0) and (0, 1) to the two axes, and then moves the origin.
pub data Affine {
  x_axis: Point = point(1, 0),
  y_axis: Point = point(0, 1),
  origin: Point = point(0, 0),
}

pub fn Affine.rotation(radians: F64) -> Affine {
  (sin, cos) = (radians.sin(), radians.cos())
  Affine { x_axis: point(cos, sin), y_axis: point(-sin, cos) }
}

pub fn Affine.scaling(by: Point) -> Affine {
  Affine { x_axis: point(by.x, 0), y_axis: point(0, by.y) }
}

// Scales by `scale`, and takes `from` to `to`.
pub fn Affine.zoom(scale: F64, from: Point, to: Point) -> Affine {
  Affine { ..Affine.scaling(point(scale, scale)), origin: to - from * scale }
}

pub fn Affine.apply(self, at: Point) -> Point { @linear(at) + @origin }

// What the map does to a slide.
pub fn Affine.linear(self, at: Point) -> Point { @x_axis * at.x + @y_axis * at.y }

// The map that applies `first`, and then this one.
pub fn Affine.after(self, first: Affine) -> Affine {
  Affine {
    x_axis: @linear(first.x_axis),
    y_axis: @linear(first.y_axis),
    origin: @apply(first.origin),
  }
}

// How many times larger the map makes an area. It's negative if the map flips.
pub fn Affine.determinant(self) -> F64 { @x_axis.cross(@y_axis) }

pub fn Affine.inverse(self) -> Affine {
  determinant = @determinant()
  back = Affine {
    x_axis: point(@y_axis.y, -@x_axis.y) / determinant,
    y_axis: point(-@y_axis.x, @x_axis.x) / determinant,
  }

  Affine { ..back, origin: -back.apply(@origin) }
}
