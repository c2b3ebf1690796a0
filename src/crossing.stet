// Finds out, in exact arithmetic, whether an outline crosses or touches itself.
import ./grid { ExactSpot, Spot, next_corner }

// Whether no two sides share a point, apart from neighbors. That also rules out a repeated point
// and a side that doubles back, since the sides around those would touch.
pub fn is_simple(ring: [Spot]) -> Bool {
  require ring.size >= 4
  claim result == every i in 0..ring.size {
    every j in i + 2..ring.size {
      (i == 0 and j == ring.size - 1) or not sides_meet(ring, i, j)
    }
  }

  for i in 0..ring.size {
    for j in i + 2..ring.size {
      are_neighbors = i == 0 and j == ring.size - 1
      if not are_neighbors and sides_meet(ring, i, j) { return false }
    }
  }

  true
}

fn sides_meet(ring: [Spot], i: Size, j: Size) -> Bool {
  require i < j < ring.size

  segments_meet(ring[i], ring[i + 1], ring[j], ring[if j + 1 == ring.size { 0 } else { j + 1 }])
}

// Whether the segment from a to b shares a point with the one from c to d.
fn segments_meet(a: Spot, b: Spot, c: Spot, d: Spot) -> Bool {
  spans_overlap(a.x, b.x, c.x, d.x)
    and spans_overlap(a.y, b.y, c.y, d.y)
    and not same_sign(leftness(a, b, c), leftness(a, b, d))
    and not same_sign(leftness(c, d, a), leftness(c, d, b))
}

fn spans_overlap(a: Int, b: Int, c: Int, d: Int) -> Bool {
  min(a, b) <= max(c, d) and min(c, d) <= max(a, b)
}

fn same_sign(a: i128, b: i128) -> Bool { (a > 0 and b > 0) or (a < 0 and b < 0) }

// Positive if `at` is to the left of the line from `from` to `to`, and 0 if it's on that line.
fn leftness(from: Spot, to: Spot, at: Spot) -> i128 {
  i128(to.x - from.x) * i128(at.y - from.y) - i128(to.y - from.y) * i128(at.x - from.x)
}

// No contact is missed: if the point s/n of the way from a to b is also t/n of the way from c to d,
// then the segments are found to meet.
pub proof fn no_contact_is_missed(a: Spot, b: Spot, c: Spot, d: Spot, s: Int, t: Int, n: Int) {
  require n > 0, 0 <= s <= n, 0 <= t <= n
  require a.x * (n - s) + b.x * s == c.x * (n - t) + d.x * t
  require a.y * (n - s) + b.y * s == c.y * (n - t) + d.y * t
  claim segments_meet(a, b, c, d)

  // The shared point is within both segments' spans, so the spans overlap.
  lies_between(a.x, b.x, s, n)  // the first segment, across
  lies_between(a.y, b.y, s, n)  // and down
  lies_between(c.x, d.x, t, n)  // the second, across
  lies_between(c.y, d.y, t, n)  // and down
  straddles(b.x - a.x, b.y - a.y, c.x - a.x, c.y - a.y, d.x - a.x, d.y - a.y, s, t, n)
  straddles(d.x - c.x, d.y - c.y, a.x - c.x, a.y - c.y, b.x - c.x, b.y - c.y, t, s, n)
}

// The same of a whole ring, and without the check's helpers: if it's simple, then two sides that
// aren't neighbors have no point in common.
pub proof fn simple_ring_never_touches(ring: [Spot], i: Size, j: Size, s: Int, t: Int, n: Int) {
  require ring.size >= 4, is_simple(ring)
  require i + 2 <= j < ring.size, not (i == 0 and j == ring.size - 1)
  require n > 0, 0 <= s <= n, 0 <= t <= n

  spec (a, b, c, d) = (ring[i], ring[i + 1], ring[j], ring[(j + 1) % ring.size])
  claim a.x * (n - s) + b.x * s != c.x * (n - t) + d.x * t
    or a.y * (n - s) + b.y * s != c.y * (n - t) + d.y * t

  if a.x * (n - s) + b.x * s == c.x * (n - t) + d.x * t
      and a.y * (n - s) + b.y * s == c.y * (n - t) + d.y * t {
    no_contact_is_missed(a, b, c, d, s, t, n)
  }
}

// Neighbors aren't compared, and needn't be: all that they share is the corner between them.
pub proof fn simple_ring_never_doubles_back(ring: [Spot], i: Size, s: Int, t: Int, n: Int) {
  require ring.size >= 4, is_simple(ring), i < ring.size
  require n > 0, 0 <= s <= n, 0 <= t <= n
  claim if along(ring, i, s, n) == along(ring, next_corner(ring, i), t, n) { s == n and t == 0 }

  // Otherwise the shorter side's far end would lie on the longer, and that's on another side too.
  if t >= n - s and t > 0 {
    next_but_one_is_apart(ring, i, t - (n - s), 0, t)
  } else if s < n {
    next_but_one_is_apart(ring, (if i == 0 { ring.size } else { i }) - 1, n - s, t, n - s)
  }
}

proof fn next_but_one_is_apart(ring: [Spot], i: Size, s: Int, t: Int, n: Int) {
  require ring.size >= 4, is_simple(ring), i < ring.size
  require n > 0, 0 <= s <= n, 0 <= t <= n

  spec j = next_corner(ring, next_corner(ring, i))
  claim along(ring, i, s, n) != along(ring, j, t, n)

  if i < j {
    simple_ring_never_touches(ring, i, j, s, t, n)
  } else {
    simple_ring_never_touches(ring, j, i, t, s, n)
  }
}

// The point that's s/n of the way along a side, times n.
spec fn along(ring: [Spot], side: Int, s: Int, n: Int) -> ExactSpot {
  (a, b) = (ring[side], ring[next_corner(ring, side)])
  ExactSpot { x: a.x * (n - s) + b.x * s, y: a.y * (n - s) + b.y * s }
}

pub proof fn lies_between(a: Int, b: Int, s: Int, n: Int) {
  require 0 <= s <= n
  claim min(a, b) * n <= a * (n - s) + b * s <= max(a, b) * n
}

// If a point between c and d is on the line from the origin along (x, y), then c and d aren't both
// on one side of that line.
proof fn straddles(x: Int, y: Int, cx: Int, cy: Int, dx: Int, dy: Int, s: Int, t: Int, n: Int) {
  require n > 0, 0 <= t <= n
  require cx * (n - t) + dx * t == x * s, cy * (n - t) + dy * t == y * s

  spec left_c = x * cy - y * cx
  spec left_d = x * dy - y * dx
  claim not (left_c > 0 and left_d > 0) and not (left_c < 0 and left_d < 0)

  // The same mix of c's and d's leftness is the leftness of the point, which is on the line.
  prove left_c * (n - t) + left_d * t == 0
}
