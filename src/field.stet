// Repeats a tile across a window, by following its moves from neighbor to neighbor.
import ./grid { Grid, Move, Placement, Spot }
import ./plane { Affine, Bounds, Point }
import ./scheme { Frame }
import ./tile { Tile }
import ./tiling

pub const color_count = 6

// `placement` takes the tile to this copy. Copies that share an edge differ in color.
pub data Repeat { placement: Placement, color: Size }

// Hexagons take three colors. Around each, its neighbors' alternate between the next color and the
// one before, and `sense`, which is 1 or -1, says which of those is across edge 0.
data Visit { placement: Placement, color: Size, sense: Int }

// A tile's outline, and the window on the page that its copies are seen through.
type View { grid: Grid, outline: List<Point>, onto_page: Affine, window: Bounds }

// The copies that cover a window on the page. The tile's outline has to pass through the window.
pub fn cover(shape: Tile, onto_page: Affine, window: Bounds) -> List<Repeat> {
  spread(shape.frame, View {
    grid: shape.scheme().grid,
    outline: shape.outline(),
    onto_page,
    window,
  })
}

fn spread(frame: Frame, view: View) -> List<Repeat> {
  // No copy is there twice.
  claim every i in 0..result.size {
    every j in i + 1..result.size { result[i].placement != result[j].placement }
  }

  // Each is the tile itself, or an earlier copy's neighbor.
  claim every i in 0..result.size { follows(result, i, frame.moves, result[i].placement) }

  // None is missing: the tile and every copy's neighbors are there, unless they're out of sight.
  claim is_settled(result, view, Placement {})
  claim every repeat in result {
    every move in frame.moves { is_settled(result, view, repeat.placement.after(move)) }
  }

  scheme = frame.scheme
  var waiting: List<Visit> = [Visit { placement: Placement {}, color: 0, sense: 1 }]
  var seen = Set.of([Placement {}]), headings = List<Spot>(), repeats = List<Repeat>()
  while waiting.pop() is some(visit) {
    // No copy waits twice. That only so many of them reach the window is geometry, which is tested.
    decreases (Int.max_value() - seen.size, waiting.size)
    invariant is_sorted_out(repeats, waiting, seen, frame.moves, view)
    invariant every repeat in repeats {
      every move in frame.moves { seen.has(repeat.placement.after(move)) }
    }

    if not view.shows(visit.placement) { continue }

    // A pentagon's neighbors are all turned from it, so the way that it faces can choose its color.
    color = if scheme.edge_count() == 6 {
      visit.color
    } else {
      index_in(edit headings, visit.placement.x_axis)
    }

    repeats.push(Repeat { placement: visit.placement, color })
    for edge, move in frame.moves {
      invariant is_sorted_out(repeats, waiting, seen, frame.moves, view)
      invariant every i in 0..repeats.size - 1 {
        every earlier in frame.moves { seen.has(repeats[i].placement.after(earlier)) }
      }

      invariant every k in 0..edge { seen.has(visit.placement.after(frame.moves[k])) }

      placement = visit.placement.after(move)
      if seen.has(placement) { continue }
      seen.add(placement)

      // This move lays `edge` on its partner, so the neighbor is across the partner.
      change = visit.sense * alternating(scheme.pairing(edge).partner)
      waiting.push(Visit {
        placement,
        color: (visit.color + change).floor_mod(3),
        sense: -change * alternating(edge),
      })
    }
  }

  // Nothing is waiting any more.
  prove every placement in seen { is_settled(repeats, view, placement) }
  repeats
}

// Whether a placement is the tile's own, or that of a neighbor of one of the first `count` copies.
spec fn follows(repeats: [Repeat], count: Int, moves: [Move], placement: Placement) -> Bool {
  placement == Placement {} or any i in 0..min(count, repeats.size) {
    any move in moves { repeats[i].placement.after(move) == placement }
  }
}

spec fn is_settled(repeats: [Repeat], view: View, placement: Placement) -> Bool {
  not view.shows(placement) or any repeat in repeats { repeat.placement == placement }
}

// Each placement that's been seen is in just one of the two lists, unless it's out of sight.
spec fn is_sorted_out(
  repeats: [Repeat],
  waiting: [Visit],
  seen: Set<Placement>,
  moves: [Move],
  view: View,
) -> Bool {
  seen.has(Placement {})
    and (every placement in seen {
      is_settled(repeats, view, placement) or any next in waiting { next.placement == placement }
    })
    and (every i, repeat in repeats {
      seen.has(repeat.placement)
        and follows(repeats, i, moves, repeat.placement)
        and every j in 0..i { repeats[j].placement != repeat.placement }
    })
    and every i, next in waiting {
      seen.has(next.placement)
        and follows(repeats, repeats.size, moves, next.placement)
        and (every j in 0..i { waiting[j].placement != next.placement })
        and every repeat in repeats { repeat.placement != next.placement }
    }
}

fn alternating(edge: Size) -> Int {
  if edge % 2 == 0 { 1 } else { -1 }
}

fn index_in(edit headings: List<Spot>, heading: Spot) -> Size {
  _ = headings.push_unique(heading)
  headings.find(heading) else panic("it was just added")
}

// Goes side by side, since the bounds of a long, thin tile would take in a great many copies.
fn View.shows(self, placement: Placement) -> Bool {
  onto_page = @onto_page.after(placement.in_plane(@grid))
  ring = @outline.map(at => onto_page.apply(at))
  for i, at in ring {
    if Bounds.around([at, ring[(i + 1) % ring.size]]).overlaps(@window) { return true }
  }

  false
}
