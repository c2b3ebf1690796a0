// Splits a ring into stretches, so that a search needs to look at only a few of its sides.
import ./plane { Bounds, Point, point }

// The sides from number `first` up to `end`, and bounds that hold them. Side k starts at point k.
pub data Stretch { first: Size, end: Size, bounds: Bounds }

// There are about as many stretches as sides in each. Their bounds are wider by the margin.
pub fn split(ring: [Point], margin: F64 = 0) -> List<Stretch> {
  (step, spare) = (ring.size.isqrt(), point(margin, margin))
  var stretches = List<Stretch>()
  for first in 0..ring.size by step {
    end = min(first + step, ring.size)
    Bounds { low, high } = Bounds.around(ring[first..end] + [ring[end % ring.size]])
    stretches.push(Stretch { first, end, bounds: Bounds { low: low - spare, high: high + spare } })
  }

  stretches
}
