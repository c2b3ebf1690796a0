// Finds out, in exact arithmetic, whether two outlines keep their distance.
import ./crossing
import ./grid { Spot, next_corner, spot }
import ./sides { Side }

// Whether the rings don't touch, and no point of one is nearer than `gap` to a point of the other.
pub fn are_apart(first: [Spot], second: [Spot], gap: Size) -> Bool {
  claim if result { keep_their_distance(first, second, gap) }

  for i in 0..first.size {
    for j in 0..second.size {
      if not sides_are_apart(side(first, i), side(second, j), gap) { return false }
    }
  }

  true
}

fn side(ring: [Spot], i: Size) -> Side {
  require i < ring.size

  Side { from: ring[i], to: ring[if i + 1 == ring.size { 0 } else { i + 1 }] }
}

// The shortest way between two sides goes from an end to an end, or at a right angle to one side.
fn sides_are_apart(a: Side, b: Side, gap: Size) -> Bool {
  claim if result { are_clear(a.from, a.to, b.from, b.to, gap) }

  is_ahead(a, b, b.from.minus(a.from), gap)
    or is_ahead(a, b, b.from.minus(a.to), gap)
    or is_ahead(a, b, b.to.minus(a.from), gap)
    or is_ahead(a, b, b.to.minus(a.to), gap)
    or is_ahead(a, b, across(a), gap)
    or is_ahead(b, a, across(a), gap)
    or is_ahead(a, b, across(b), gap)
    or is_ahead(b, a, across(b), gap)
}

fn across(line: Side) -> Spot { spot(line.from.y - line.to.y, line.to.x - line.from.x) }

// Whether all of `front` is ahead of all of `back` by the gap, in the direction of `way`.
fn is_ahead(back: Side, front: Side, way: Spot, gap: Size) -> Bool {
  claim if result {
    are_clear(back.from, back.to, front.from, front.to, gap)
      and are_clear(front.from, front.to, back.from, back.to, gap)
  }

  lead = min(dot(way, front.from), dot(way, front.to)) - max(dot(way, back.from), dot(way, back.to))
  if lead <= 0 { return false }

  // The first test settles it for a lead that's too large to square.
  rough = i128(gap) * (way.x.abs() + way.y.abs())
  if lead < rough and lead * lead < i128(gap) * gap * dot(way, way) { return false }

  proof lead_is_enough(way.x, way.y, lead, gap)
  proof lead_clears(back.from, back.to, front.from, front.to, way, lead, gap)
  true
}

// A cut's coordinates are too large for `Spot.dot`.
fn dot(a: Spot, b: Spot) -> i128 { i128(a.x) * b.x + i128(a.y) * b.y }

// What the check means, without its helpers.
pub spec fn keep_their_distance(first: [Spot], second: [Spot], gap: Int) -> Bool {
  every i in 0..first.size {
    every j in 0..second.size {
      are_clear(
        first[i],
        first[next_corner(first, i)],
        second[j],
        second[next_corner(second, j)],
        gap,
      )
    }
  }
}

// Whether the point s/n of the way from a to b is always clear of the one t/n of the way from c to
// d.
spec fn are_clear(a: Spot, b: Spot, c: Spot, d: Spot, gap: Int) -> Bool {
  every n: Int, s: Int, t: Int {
    if n > 0 and 0 <= s <= n and 0 <= t <= n {
      is_long(
        mix(c.x, d.x, t, n) - mix(a.x, b.x, s, n),
        mix(c.y, d.y, t, n) - mix(a.y, b.y, s, n),
        gap * n,
      )
    }
  }
}

// The number that's s/n of the way from a to b, times n.
spec fn mix(a: Int, b: Int, s: Int, n: Int) -> Int { a * (n - s) + b * s }

// Whether (x, y) has some length, and at least this much.
spec fn is_long(x: Int, y: Int, least: Int) -> Bool {
  (x != 0 or y != 0) and x * x + y * y >= least * least
}

// No way is longer than its two parts together.
proof fn lead_is_enough(x: Int, y: Int, lead: Int, gap: Int) {
  require gap >= 0
  claim if lead >= gap * (x.abs() + y.abs()) { lead * lead >= gap * gap * (x * x + y * y) }

  spec sum = x.abs() + y.abs()
  if lead >= gap * sum { square_keeps_order(gap * sum, lead) }
}

spec fn along(way: Spot, at: Spot) -> Int { way.x * at.x + way.y * at.y }

// A side that's ahead of another by the gap, in any direction, is clear of it.
proof fn lead_clears(a: Spot, b: Spot, c: Spot, d: Spot, way: Spot, lead: Int, gap: Int) {
  require lead > 0, lead * lead >= gap * gap * along(way, way)
  require lead == min(along(way, c), along(way, d)) - max(along(way, a), along(way, b))
  claim are_clear(a, b, c, d, gap) and are_clear(c, d, a, b, gap)

  prove every n: Int, s: Int, t: Int {
    if n > 0 and 0 <= s <= n and 0 <= t <= n {
      is_long(
        mix(c.x, d.x, t, n) - mix(a.x, b.x, s, n),
        mix(c.y, d.y, t, n) - mix(a.y, b.y, s, n),
        gap * n,
      )
    }
  } by {
    points_clear(a, b, c, d, way, lead, gap, s, t, n)
  }
}

proof fn points_clear(
  a: Spot,
  b: Spot,
  c: Spot,
  d: Spot,
  way: Spot,
  lead: Int,
  gap: Int,
  s: Int,
  t: Int,
  n: Int,
) {
  require lead > 0, lead * lead >= gap * gap * along(way, way)
  require lead == min(along(way, c), along(way, d)) - max(along(way, a), along(way, b))
  require n > 0, 0 <= s <= n, 0 <= t <= n

  spec x = mix(c.x, d.x, t, n) - mix(a.x, b.x, s, n)
  spec y = mix(c.y, d.y, t, n) - mix(a.y, b.y, s, n)
  claim is_long(x, y, gap * n)

  // Each point lies between its side's ends, so one is ahead of the other by the lead at least.
  crossing.lies_between(along(way, a), along(way, b), s, n)  // the point behind
  crossing.lies_between(along(way, c), along(way, d), t, n)  // the one ahead
  prove way.x * x + way.y * y
    == mix(along(way, c), along(way, d), t, n) - mix(along(way, a), along(way, b), s, n)
  no_shorter_than_its_shadow(x, y, way.x, way.y, lead * n, gap * n)
}

// This is the Cauchy-Schwarz inequality.
proof fn no_shorter_than_its_shadow(x: Int, y: Int, u: Int, v: Int, lead: Int, gap: Int) {
  require 0 < lead <= u * x + v * y, lead * lead >= gap * gap * (u * u + v * v)
  claim is_long(x, y, gap)

  spec (dot, cross) = (u * x + v * y, u * y - v * x)
  prove (x * x + y * y) * (u * u + v * v) == dot * dot + cross * cross  // Lagrange's identity
  square_keeps_order(lead, dot)
  square_keeps_order(0, cross.abs())
}

proof fn square_keeps_order(a: Int, b: Int) {
  require 0 <= a <= b
  claim a * a <= b * b
}
