// How far one shape is from another, measured at the same scale.
import ./plane { Affine, Bounds, Point, point }
import ./stretch

// Scales a ring to have this area, and moves its centroid to this center.
pub fn overlay(ring: [Point], area: F64, center: Point) -> Affine {
  scale = (area / plane.signed_area(ring)).sqrt()
  Affine {
    x_axis: point(scale, 0),
    y_axis: point(0, scale),
    origin: center - plane.centroid(ring) * scale,
  }
}

// The root mean square of the gap from each ring to the other. It goes both ways so that a lost fin
// counts as much as an added one. It's taken at `samples` places that are evenly spaced along each
// ring. Their number should be prime, or they could keep step with a row of spikes.
pub fn between(a: [Point], b: [Point], samples: Size = 4093) -> F64 {
  there = mean_squared_gap(plane.evenly_spaced(a, samples), b)
  back = mean_squared_gap(plane.evenly_spaced(b, samples), a)
  ((there + back) / 2.0).sqrt()
}

fn mean_squared_gap(from: [Point], to: [Point]) -> F64 {
  sides = sides_of(to)
  stretches = stretch.split(to)
  var total = 0.0, nearest = 0
  for at in from {
    // The stretch that was nearest to the last point usually still is, and rules out most others.
    var least = least_squared_gap(at, sides[stretches[nearest].first..stretches[nearest].end])
    for index, stretch in stretches {
      if index == nearest or stretch.bounds.squared_gap(at) >= least { continue }
      gap = least_squared_gap(at, sides[stretch.first..stretch.end])
      if gap < least { (least, nearest) = (gap, index) }
    }

    total += least
  }

  total / F64(from.size)
}

// A quick guess at `between`, from just the rings' own points. It's too high for a jagged ring,
// whose points are its tips, so it can steer a search but can't rank what's found.
pub fn estimate(a: [Point], b: [Point]) -> F64 {
  ((mean_squared_corner_gap(a, b) + mean_squared_corner_gap(b, a)) / 2.0).sqrt()
}

// Each point counts for the length of outline around it, so crowding points changes nothing.
fn mean_squared_corner_gap(from: [Point], to: [Point]) -> F64 {
  sides = sides_of(to)
  lengths = sides_of(from).map(side => side.along.length())
  var total = 0.0
  for i, at in from {
    least = least_squared_gap(at, sides)
    total += least * (lengths[i] + lengths[(i + from.size - 1) % from.size]) / 2.0
  }

  total / lengths.sum()
}

fn least_squared_gap(at: Point, sides: [PreparedSide]) -> F64 {
  var least = F64.infinity()
  for side in sides {
    gap = side.squared_gap(at)
    if gap < least { least = gap }
  }

  least
}

// This works out the same gap as `plane.squared_gap`, and stays apart from it for two reasons.
// `reach` is `along` over its squared length, which keeps a division out of the search's inner
// loop. And the two round differently, while these last bits can settle a tie between tiles.
data PreparedSide { start: Point, along: Point, reach: Point }

fn sides_of(ring: [Point]) -> List<PreparedSide> {
  List.filled_by(ring.size, i => {
    along = ring[(i + 1) % ring.size] - ring[i]
    square = along.length_squared()
    PreparedSide { start: ring[i], along, reach: if square > 0.0 { along / square } else { along } }
  })
}

fn PreparedSide.squared_gap(self, at: Point) -> F64 {
  offset = at - @start
  (offset - @along * offset.dot(@reach).clamp(0, 1)).length_squared()
}
