// Measures the wood that a cut leaves on its piece. Lengths are in millimeters.
import ./plane { Point }

// The answer may be too high by this much, and is never too low.
const slack = 1e-6

// The longest side of any tile is shorter than the slack once it's halved this often.
const most_halvings = 40

// The farthest that the piece's outline gets from the cut. That can be partway along a side.
pub fn farthest(piece: [Point], cut: [Point]) -> F64 {
  var most = 0.0
  for i, from in piece {
    most = farthest_along(from, piece[(i + 1) % piece.size], cut, most, most_halvings)
  }

  most
}

// The same for one straight line, or `so_far` if that's more.
fn farthest_along(from: Point, to: Point, cut: [Point], so_far: F64, halvings: Size) -> F64 {
  decreases halvings

  // No point of the line is farther from one side of the cut than both of its ends are.
  var from_gap = F64.infinity(), to_gap = F64.infinity(), limit = F64.infinity()
  for i, start in cut {
    end = cut[(i + 1) % cut.size]
    first = plane.squared_gap(start, end, from).sqrt()
    second = plane.squared_gap(start, end, to).sqrt()
    (from_gap, to_gap) = (min(from_gap, first), min(to_gap, second))
    limit = min(limit, max(first, second))
  }

  if limit <= so_far { return so_far }
  if limit <= max(from_gap, to_gap) + slack or halvings == 0 { return limit }

  middle = from.mix(to, 0.5)
  most = farthest_along(from, middle, cut, max(so_far, max(from_gap, to_gap)), halvings - 1)
  farthest_along(middle, to, cut, most, halvings - 1)
}
