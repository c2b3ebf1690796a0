import /test/helpers/gaps

fn square(low: Int, high: Int) -> List<Spot> {
  [spot(low, low), spot(high, low), spot(high, high), spot(low, high)]
}

test "rings may be just the gap apart, and no nearer" {
  expect are_apart(square(0, 10), square(3, 7), 3)
  expect not are_apart(square(0, 10), square(3, 7), 4)
}

test "rings that touch or cross aren't apart, even with no gap" {
  expect not are_apart(square(0, 10), each(square(10, 20), square(5, 15), square(0, 10)), 0)
}

test "the largest tile and kerf can be checked, in millionths of a millimeter" {
  (cut, piece) = (square(5_000_000, 10_015_000_000), square(10_000_000, 10_010_000_000))
  expect are_apart(cut, piece, 5_000_000) and not are_apart(cut, piece, 5_000_001)
}

type Peg = Int where 0 <= it <= 12

test "two lines are apart just when they measure so" (ends: [(Peg, Peg); 4]) {
  [a, b, c, d] = ends[..].map(((x, y)) => spot(x, y)) else panic("there are four")
  (least, _) = gaps.between([a.in_steps(), b.in_steps()], [c.in_steps(), d.in_steps()])
  do_cross = b.minus(a).cross(c.minus(a)) * b.minus(a).cross(d.minus(a)) < 0
    and d.minus(c).cross(a.minus(c)) * d.minus(c).cross(b.minus(c)) < 0
  for gap in 0..=17 {
    expect are_apart([a, b], [c, d], gap)
      == (not do_cross and least > 1e-9 and least > F64(gap) - 1e-9)
  }
}
