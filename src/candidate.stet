// A tile laid over the sketch, and the ranking of such tiles.
import ./distance
import ./fit { Fit }
import ./plane { Affine, Point }
import ./tile { Tile }
import ./track { Track }

// `onto_sketch` takes the tile to `outline`, which has the sketch's area and center. `distance` is
// in millionths of the square root of that area. `sources` is as in the fit.
pub type Candidate {
  pub readonly tile: Tile,
  pub readonly onto_sketch: Affine,
  pub readonly outline: List<Point>,
  pub readonly sources: List<Point>,
  pub readonly distance: Int,
}

// Returns none for a tile that averaging has turned inside out.
pub fn Candidate.measure(found: Fit, sketch: Track) -> Candidate? {
  Laid { onto_sketch, outline } = try lay_over(found, sketch)
  Candidate {
    tile: found.tile,
    onto_sketch,
    outline,
    sources: found.sources,
    distance: millionths(distance.between(outline, sketch.ring), sketch.area),
  }
}

// These are as in a Candidate.
pub data Laid { onto_sketch: Affine, outline: List<Point> }

// Returns none for a tile that's inside out.
pub fn lay_over(found: Fit, sketch: Track) -> Laid? {
  ring = found.tile.outline()
  if plane.signed_area(ring) <= 0.0 { return none }

  turn_back = found.pose.inverse()
  turned = ring.map(at => turn_back.apply(at))
  onto_sketch = distance.overlay(turned, sketch.area, sketch.center).after(turn_back)
  Laid { onto_sketch, outline: ring.map(at => onto_sketch.apply(at)) }
}

// A gap in millionths of an area's square root.
pub fn millionths(gap: F64, area: F64) -> Int {
  (1e6 * gap / area.sqrt()).round().to_int() else panic("the area isn't 0")
}

// Tiles nearer to each other than this would look the same on the page.
const look_alike_distance = 20_000

// A tile has far less detail than a sketch may, and there are many pairs to compare.
const look_alike_samples = 509

fn look_alike(a: Candidate, b: Candidate) -> Bool {
  gap = distance.between(a.outline, b.outline, look_alike_samples)
  millionths(gap, plane.signed_area(a.outline)) < look_alike_distance
}

// The nearest `count` candidates, nearest first, leaving out any that looks like a nearer one.
pub fn rank(candidates: [Candidate], count: Int) -> List<Candidate> {
  require count >= 1
  claim result.size <= count
  claim every i in 0..result.size {
    every j in i..result.size { result[i].distance <= result[j].distance }
  }

  // The nearest of all is never passed over.
  claim every tried in candidates { result.size > 0 and result[0].distance <= tried.distance }

  // Only tiles that were put forward are shown, and none looks like one above it.
  claim every shown in result { is_among(shown, candidates) }
  claim every i in 0..result.size {
    every j in i + 1..result.size { not look_alike(result[i], result[j]) }
  }

  // A tile is left out only as a look-alike, or because the list is full of tiles that are as near.
  claim every tried in candidates { is_accounted_for(tried, result, count) }

  // The count only says where the ranking stops, so a tile's rank doesn't depend on it.
  claim identical(result[..], whole_ranking(candidates).first_items(count))

  var best = List<Candidate>()
  in_order = candidates.sorted_by(candidate => candidate.distance)
  prove identical(whole_ranking(candidates), unlike(in_order, in_order.size))
  for at, next in in_order {
    invariant best.size <= count
    invariant identical(best[..], unlike(in_order, at).first_items(count))
    invariant every shown in best {
      every k in at..in_order.size { shown.distance <= in_order[k].distance }
    }

    invariant every k in 0..at { is_accounted_for(in_order[k], best, count) }

    if best.size < count and not best.any(better => look_alike(better, next)) { best.push(next) }
  }

  best
}

spec fn whole_ranking(candidates: [Candidate]) -> List<Candidate> {
  in_order = candidates.sorted_by(candidate => candidate.distance)
  unlike(in_order, in_order.size)
}

// Those of the first `end` that don't look like an earlier one that was kept.
spec fn unlike(in_order: [Candidate], end: Int) -> List<Candidate> {
  if not (0 < end <= in_order.size) { return [] }

  (kept, next) = (unlike(in_order, end - 1), in_order[end - 1])
  if kept.any(better => look_alike(better, next)) { kept } else { kept + [next] }
}

spec fn is_among(one: Candidate, candidates: [Candidate]) -> Bool {
  any other in candidates { identical(one, other) }
}

spec fn is_accounted_for(tried: Candidate, shown: [Candidate], count: Int) -> Bool {
  is_among(tried, shown)
    or (any better in shown {
      better.distance <= tried.distance and look_alike(better, tried)
    })
    or (shown.size == count and every better in shown { better.distance <= tried.distance })
}

pub fn Candidate.percent(self) -> Text { "{(F64(@distance) / 1e4).to_fixed(2)}%" }
