// How far one shape is from another, measured at the same scale.
import ./plane { Affine, Point, point }

// Scales a ring to have this area, and moves its centroid to this center.
pub fn overlay(ring: [Point], area: F64, center: Point) -> Affine {
  scale = (area / plane.signed_area(ring)).sqrt()
  Affine {
    x_axis: point(scale, 0),
    y_axis: point(0, scale),
    origin: center - plane.centroid(ring) * scale,
  }
}

// The root mean square of the gap from each ring to the other. It goes both ways so that a lost fin
// counts as much as an added one.
pub fn between(a: [Point], b: [Point]) -> F64 {
  ((mean_squared_gap(a, b) + mean_squared_gap(b, a)) / 2.0).sqrt()
}

// Each point counts for the length of outline around it, so crowding points changes nothing.
fn mean_squared_gap(from: [Point], to: [Point]) -> F64 {
  sides = sides_of(to)
  lengths = sides_of(from).map(side => side.along.length())
  var total = 0.0
  for i, at in from {
    var least = F64.infinity()
    for side in sides {
      gap = side.squared_gap(at)
      if gap < least { least = gap }
    }

    total += least * (lengths[i] + lengths[(i + from.size - 1) % from.size]) / 2.0
  }

  total / lengths.sum()
}

// `reach` is `along` over its squared length, which keeps a division out of the inner loop.
data Side { start: Point, along: Point, reach: Point }

fn sides_of(ring: [Point]) -> List<Side> {
  List.filled_by(ring.size, i => {
    along = ring[(i + 1) % ring.size] - ring[i]
    square = along.length_squared()
    Side { start: ring[i], along, reach: if square > 0.0 { along / square } else { along } }
  })
}

fn Side.squared_gap(self, at: Point) -> F64 {
  offset = at - @start
  (offset - @along * offset.dot(@reach).clamp(0, 1)).length_squared()
}
