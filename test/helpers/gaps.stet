// Measures how far a point is from a ring, and a cut from its piece, in the plainest way.
import /src/plane { Point, point }

// The square of the gap from a point to a ring. It doesn't use `plane.squared_gap`, since it checks
// the code that does.
pub fn squared_gap(at: Point, ring: [Point]) -> F64 {
  var least = F64.infinity()
  for i, start in ring {
    side = ring[(i + 1) % ring.size] - start
    share = if side == point(0, 0) { 0.0 } else { (at - start).dot(side) / side.length_squared() }
    least = min(least, (start + side * share.clamp(0, 1) - at).length_squared())
  }

  least
}

// The least and the greatest distance from the cut to the piece's outline. The least is exact for
// rings that don't cross, and the greatest is taken at four places on each side of the cut.
pub fn between(cut: [Point], piece: [Point]) -> (F64, F64) {
  var least = F64.infinity(), most = 0.0
  for i, from in cut {
    for quarter in 0..4 {
      gap = squared_gap(from.mix(cut[(i + 1) % cut.size], F64(quarter) / 4.0), piece)
      (least, most) = (min(least, gap), max(most, gap))
    }
  }

  for at in piece { least = min(least, squared_gap(at, cut)) }
  (least.sqrt(), most.sqrt())
}

// A closed line that goes around the piece, and is everywhere half the kerf from it, can only be
// the cut that was asked for. It may be 0.001 mm farther, but is nearer only by rounding.
pub fn fault(cut: [Point], piece: [Point], kerf: F64) -> Text? {
  if not piece.all(at => plane.contains(cut, at)) { return "it doesn't go around the piece" }

  (least, most) = between(cut, piece)
  if least < kerf / 2.0 - 1e-4 { return "it comes within {least} mm" }
  if most > kerf / 2.0 + 1e-3 { "it strays to {most} mm" } else { none }
}

// The farthest that the piece's outline gets from the cut, less half the kerf. It walks along the
// outline, and may fall short by the slack.
pub fn depth(cut: [Point], piece: [Point], kerf: F64, slack: F64) -> F64 {
  var most = 0.0
  for i, from in piece {
    side = piece[(i + 1) % piece.size] - from
    var walked = 0.0
    while walked < side.length() {
      gap = squared_gap(from + side * (walked / side.length()), cut).sqrt()
      most = max(most, gap)

      // The gap can grow no faster than the walk goes.
      walked += most - gap + slack
    }
  }

  most - kerf / 2.0
}
