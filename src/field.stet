// Repeats a tile across a window, by following its moves from neighbor to neighbor.
import ./grid { Placement, Spot }
import ./plane { Affine, Bounds, Point }
import ./tile { Tile }
import ./tiling

pub const color_count = 6

// `place` takes the tile's outline to this copy. Copies that share an edge differ in color.
pub data Repeat { place: Affine, color: Size }

// Hexagons take three colors. Around each, its neighbors' alternate between the next color and the
// one before, and `sense`, which is 1 or -1, says which of those is across edge 0.
data Visit { placement: Placement, color: Size, sense: Int }

// The copies that cover a window on the page. The tile's outline has to pass through the window.
pub fn cover(shape: Tile, onto_page: Affine, window: Bounds) -> List<Repeat> {
  scheme = shape.scheme()
  outline = shape.outline()
  var waiting: List<Visit> = [Visit { placement: Placement {}, color: 0, sense: 1 }]
  var seen = Set.of([Placement {}]), headings = List<Spot>(), repeats = List<Repeat>()
  while waiting.pop() is some(visit) {
    // No copy waits twice. That only so many of them reach the window is geometry, which is tested.
    decreases (Int.max_value() - seen.size, waiting.size)

    place = visit.placement.in_plane(scheme.grid)
    if not reaches(outline, onto_page.after(place), window) { continue }

    // A pentagon's neighbors are all turned from it, so the way that it faces can choose its color.
    color = if scheme.edge_count() == 6 {
      visit.color
    } else {
      index_in(edit headings, visit.placement.x_axis)
    }

    repeats.push(Repeat { place, color })
    for edge, move in shape.frame.moves {
      placement = visit.placement.after(move)
      if seen.has(placement) { continue }
      seen.add(placement)

      // This move lays `edge` on its partner, so the neighbor is across the partner.
      change = visit.sense * alternating(scheme.pairing(edge).partner)
      waiting.push(Visit {
        placement,
        color: (visit.color + change).floor_mod(3),
        sense: -change * alternating(edge),
      })
    }
  }

  repeats
}

fn alternating(edge: Size) -> Int {
  if edge % 2 == 0 { 1 } else { -1 }
}

fn index_in(edit headings: List<Spot>, heading: Spot) -> Size {
  _ = headings.push_unique(heading)
  headings.find(heading) else panic("it was just added")
}

// Goes side by side, since the bounds of a long, thin tile would take in a great many copies.
fn reaches(outline: [Point], onto_page: Affine, window: Bounds) -> Bool {
  ring = outline.map(at => onto_page.apply(at))
  for i, at in ring {
    if Bounds.around([at, ring[(i + 1) % ring.size]]).overlaps(window) { return true }
  }

  false
}
