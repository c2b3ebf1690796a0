// How far one shape is from another, measured at the same scale.
import ./plane { Affine, Bounds, Point, point }

// Scales a ring to have this area, and moves its centroid to this center.
pub fn overlay(ring: [Point], area: F64, center: Point) -> Affine {
  scale = (area / plane.signed_area(ring)).sqrt()
  Affine {
    x_axis: point(scale, 0),
    y_axis: point(0, scale),
    origin: center - plane.centroid(ring) * scale,
  }
}

// The root mean square of the gap from each ring to the other. It goes both ways so that a lost fin
// counts as much as an added one. It's taken at `samples` places that are evenly spaced along each
// ring. Their number should be prime, or they could keep step with a row of spikes.
pub fn between(a: [Point], b: [Point], samples: Size = 4093) -> F64 {
  there = mean_squared_gap(plane.evenly_spaced(a, samples), b)
  back = mean_squared_gap(plane.evenly_spaced(b, samples), a)
  ((there + back) / 2.0).sqrt()
}

fn mean_squared_gap(from: [Point], to: [Point]) -> F64 {
  sides = sides_of(to)
  stretches = sides.chunks(sides.size.isqrt()).map(some_sides => Stretch(some_sides))
  var total = 0.0, nearest = 0
  for at in from {
    // The stretch that was nearest to the last point usually still is, and rules out most others.
    var least = least_squared_gap(at, stretches[nearest].sides)
    for index, stretch in stretches {
      if index == nearest or stretch.bounds.squared_gap(at) >= least { continue }
      gap = least_squared_gap(at, stretch.sides)
      if gap < least { (least, nearest) = (gap, index) }
    }

    total += least
  }

  total / F64(from.size)
}

// Some sides of a ring that follow one another.
type Stretch { sides: List<Side>, bounds: Bounds }

fn Stretch.new(sides: [Side]) -> Stretch {
  ends = sides.flat_map(side => [side.start, side.start + side.along])
  Stretch { sides: copy sides, bounds: Bounds.around(ends) }
}

// A quick guess at `between`, from just the rings' own points. It's too high for a jagged ring,
// whose points are its tips, so it can steer a search but can't rank what's found.
pub fn estimate(a: [Point], b: [Point]) -> F64 {
  ((mean_squared_corner_gap(a, b) + mean_squared_corner_gap(b, a)) / 2.0).sqrt()
}

// Each point counts for the length of outline around it, so crowding points changes nothing.
fn mean_squared_corner_gap(from: [Point], to: [Point]) -> F64 {
  sides = sides_of(to)
  lengths = sides_of(from).map(side => side.along.length())
  var total = 0.0
  for i, at in from {
    least = least_squared_gap(at, sides)
    total += least * (lengths[i] + lengths[(i + from.size - 1) % from.size]) / 2.0
  }

  total / lengths.sum()
}

fn least_squared_gap(at: Point, sides: [Side]) -> F64 {
  var least = F64.infinity()
  for side in sides {
    gap = side.squared_gap(at)
    if gap < least { least = gap }
  }

  least
}

// `reach` is `along` over its squared length, which keeps a division out of the inner loop.
data Side { start: Point, along: Point, reach: Point }

fn sides_of(ring: [Point]) -> List<Side> {
  List.filled_by(ring.size, i => {
    along = ring[(i + 1) % ring.size] - ring[i]
    square = along.length_squared()
    Side { start: ring[i], along, reach: if square > 0.0 { along / square } else { along } }
  })
}

fn Side.squared_gap(self, at: Point) -> F64 {
  offset = at - @start
  (offset - @along * offset.dot(@reach).clamp(0, 1)).length_squared()
}
