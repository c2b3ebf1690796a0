// The path that a cutter follows around a piece, in the very numbers that the drawing has for it.
import ./clearance
import ./crossing
import ./grid { Spot }
import ./leftover
import ./lengths { Kerf }
import ./outset
import ./plane { Bounds, Point }
import ./rounding { artwork_places, pairs, rounded }

const steps_per_mm = F64(10.pow(artwork_places))

// `ring`, `piece` and `gap` are in steps of the last decimal place, as they lie on the page.
// `shift` takes the piece's outline there, and `size` is the ring's width and height in
// millimeters. `depth` is how deep the wood is that the cut leaves on the piece, in millimeters
// too.
pub type Cut {
  ring: List<Spot>,
  piece: List<Spot>,
  gap: Size,
  pub readonly shift: Point,
  pub readonly size: Point,
  pub readonly depth: F64,
}
  claim @ring.size >= 4 and crossing.is_simple(@ring)
  claim clearance.keep_their_distance(@ring, @piece, @gap)

// Rounding can make a cut touch itself in a cleft that it only just fits, or touch the piece if the
// kerf is next to nothing. It's then made again, this many millimeters farther out.
const nudges = [0.0, 0.0001, 0.0002, 0.0003, 0.0004]

// The cut around an outline in millimeters, placed so that its bounds start at `corner`.
pub fn Cut.new(outline: [Point], kerf: Kerf, corner: Point) -> Cut {
  require outline.size >= 3
  claim result.gap == least_gap(kerf)
  claim identical(result.piece, outline.map(at => rounded(at + result.shift, artwork_places)))

  gap = least_gap(kerf)
  for nudge in nudges {
    moved = outset.around(outline, kerf.mm / 2.0 + nudge)
    if moved.is_empty() { continue }

    bounds = Bounds.around(moved)
    shift = corner - bounds.low
    var ring = moved.map(at => rounded(at + shift, artwork_places))
    ring.dedup()
    if ring.last() == ring.first() { _ = ring.pop() }

    piece = outline.map(at => rounded(at + shift, artwork_places))
    if ring.size >= 4 and crossing.is_simple(ring) and clearance.are_apart(ring, piece, gap) {
      depth = leftover.farthest(in_millimeters(piece), in_millimeters(ring)) - kerf.mm / 2.0
      return Cut { ring, piece, gap, shift, size: bounds.high - bounds.low, depth }
    }
  }

  panic("rounding spoils a cut only at a few exact widths")
}

// Half the kerf, less 0.001 mm. The rest of the 0.01 mm that's allowed covers the piece's rounding.
fn least_gap(kerf: Kerf) -> Size { max(grid.whole((kerf.mm / 2.0 - 0.001) * steps_per_mm), 0) }

fn in_millimeters(ring: [Spot]) -> List<Point> { ring.map(at => at.in_steps() / steps_per_mm) }

// Wood that's no deeper than this many millimeters gets no warning, however thin the kerf.
const harmless_depth = 0.1

// `kerf` is the one that the cut was made for.
pub fn Cut.leaves_deep_wood(self, kerf: Kerf) -> Bool {
  @depth > kerf.mm and @depth > harmless_depth
}

pub fn Cut.path_data(self) -> Text { "M{pairs(@ring, artwork_places)}Z" }
