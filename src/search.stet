// Looks for the layouts that give the nearest tiles. Nothing here is random, so a sketch always
// gives the same result.
import parallel
import ./candidate { Candidate }
import ./distance
import ./fit { Fit, Fitter }
import ./layout { Layout }
import ./plane { Point }
import ./scheme { Scheme }
import ./track { Track, lap }

// How hard to look, for each scheme. The corners are first tried at `stops` places around the
// outline. The best `seeds` of those layouts are improved, and the best `finalists` are polished.
// A tile has about `points` points. The rows go from least effort to most.
pub table Effort | stops: Int | seeds: Size | finalists: Size | points: Int {
  quick          | 12         | 3           | 2               | 60
  normal         | 30         | 40          | 8               | 150
  thorough       | 40         | 200         | 32              | 200
}

// Every candidate that's worth ranking. A harder search can miss a tile that an easier one finds,
// so the lower efforts' tiles are there too. They come later, and so lose a tie.
pub fn candidates(outline: Track, schemes: [Scheme], effort: Effort) -> List<Candidate> {
  var found = List<Candidate>()
  for each_effort in reverse Effort.all {
    if Int(each_effort) <= Int(effort) { found.append(found_at(outline, schemes, each_effort)) }
  }

  found
}

fn found_at(outline: Track, schemes: [Scheme], effort: Effort) -> List<Candidate> {
  found = parallel.map(
    schemes,
    scheme => Search { outline, scheme, fitter: Fitter(scheme), effort }.run(),
  )
  found.join([])
}

// Nothing calls this, which only states the rule. If less effort gives a tile, then more effort
// does too, and its first is at least as near.
pub fn more_effort_is_never_worse(
  outline: Track,
  schemes: [Scheme],
  less: Effort,
  more: Effort,
  count: Int,
) -> Bool {
  require Int(less) <= Int(more), count >= 1
  claim result

  before = candidate.rank(candidates(outline, schemes, less), count)
  after = candidate.rank(candidates(outline, schemes, more), count)
  before.is_empty() or (after.size > 0 and after[0].distance <= before[0].distance)
}

type Search { outline: read Track, scheme: Scheme, fitter: Fitter, effort: Effort }

fn Search.run(self) -> List<Candidate> {
  var improved = parallel.map(@seeds(), seed => {
    placed = climb(seed, lap / 48, (next, limit) => @error_under(next, limit))
    climb(placed.subdivided(), lap / 96, (next, limit) => @error_under(next, limit))
  })

  improved.sort_by(each_layout => @blemish(each_layout) else F64.infinity())

  finalists = spread_out(improved, @effort.finalists, _ => true)
  polished = parallel.map(finalists, finalist => {
    climb(finalist.subdivided(), lap / 96, (next, _) => @blemish(next))
  })

  polished.filter_map(each_layout => Candidate.measure(try @fit(each_layout), @outline))
}

// The most promising of the even layouts, judged from a few points each.
fn Search.seeds(self) -> List<Layout> {
  even = layout.all_even(@scheme, @effort.stops)
  errors =
    parallel.map(even, each_layout => @fitter.error(each_layout.cut(@outline, 2 * @effort.stops)))
  order = List.filled_by(even.size, i => i).sorted_by(i => errors[i])
  spread_out(
    order.map(i => even[i]),
    @effort.seeds,
    each_layout => @error_under(each_layout, F64.infinity()) is not none,
  )
}

// The first `count` usable layouts that are well apart, since close ones lead to the same tile.
fn spread_out(layouts: [Layout], count: Size, is_usable: fn(Layout) -> Bool) -> List<Layout> {
  var chosen = List<Layout>()
  for next in layouts {
    if chosen.size == count { break }
    if not chosen.any(other => other.is_near(next)) and is_usable(next) { chosen.push(next) }
  }

  chosen
}

fn Search.fit(self, cuts: Layout) -> Fit? { @fitter.fit(cuts.cut(@outline, @effort.points)) }

// The distance is estimated from this many points of the sketch.
const rough_points = 240

// Left to itself, the distance would be shaved by growing needles, which print as blots. This only
// steers the search, and the ranking goes by the distance alone.
fn Search.blemish(self, cuts: Layout) -> F64? {
  laid = try candidate.lay_over(try @fit(cuts), @outline)
  drawn = List.filled_by(rough_points, i => @outline.at(i * lap / rough_points))
  gap = candidate.millionths(distance.estimate(laid.outline, drawn), @outline.area)
  F64(gap) * (1.0 + 0.3 * needles(laid.outline))
}

// Counts the tips and clefts that are sharper than 30 degrees, each by how much sharper it is.
fn needles(ring: [Point]) -> F64 {
  var total = 0.0
  for i, at in ring {
    (back, ahead) = (ring[(i + ring.size - 1) % ring.size] - at, ring[(i + 1) % ring.size] - at)
    degrees = back.cross(ahead).abs().atan2(back.dot(ahead)).to_degrees()
    total += max(1.0 - degrees / 30.0, 0.0)
  }

  total
}

// The fit's error, if it's under the limit and the tile doesn't cross itself. That's a far cheaper
// guide than the distance, since most layouts miss the limit and need no tile.
fn Search.error_under(self, cuts: Layout, limit: F64) -> F64? {
  edges = cuts.cut(@outline, @effort.points)
  error = @fitter.error(edges)
  if error < limit and @fitter.fit(edges) is not none { error } else { none }
}

// Slides marks one at a time while that lowers the score, by smaller and smaller steps. `score` is
// told the score to beat, and returns none for a layout that can't be used.
fn climb(start: Layout, first_step: Int, score: fn(Layout, F64) -> F64?) -> Layout {
  var best = copy start, lowest = score(start, F64.infinity()) else F64.infinity()
  var step = first_step
  while step >= 3 {
    // Each round shortens the step or lowers the score. Positive floats are ordered as their bits.
    decreases (step, lowest.bits())

    before = lowest
    for index in 0..best.marks.size {
      for offset in [step, -step] {
        next = best.nudged(index, offset) else continue
        if score(next, lowest) is some(lower) and lower < lowest {
          (best, lowest) = (next, lower)
          break
        }
      }
    }

    // A perfect fit scores 0, or just under it by rounding, and leaves nothing more to gain.
    is_improving = 0.0 < lowest < before

    // A round that gains less than this isn't worth repeating.
    if not (is_improving and lowest < 0.995 * before) { step /= 2 }
  }

  best
}
