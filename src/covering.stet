// Covers a window with copies of a tile, by following its moves from neighbor to neighbor.
import ./grid { Grid, Move, Placement }
import ./plane { Affine, Bounds, Point, point }
import ./scheme { Frame }
import ./shade { Shade }
import ./tile { Tile }
import ./tiling

// `placement` takes the tile to this copy.
pub data TileCopy { placement: Placement = Placement {}, shade: Shade = Shade {} }

// The neighbor that an edge's move leads to.
pub fn TileCopy.neighbor(self, frame: Frame, edge: Size) -> TileCopy {
  require edge < frame.moves.size

  TileCopy {
    placement: @placement.after(frame.moves[edge]),
    shade: @shade.after(frame.scheme, edge),
  }
}

// A tile's outline, and the window on the page that its copies are seen through.
type View { grid: Grid, outline: List<Point>, onto_page: Affine, window: Bounds }

// The copies that cover a window on the page. The tile's outline has to pass through the window.
pub fn cover(shape: Tile, onto_page: Affine, window: Bounds) -> List<TileCopy> {
  view = View { grid: shape.scheme().grid, outline: shape.outline(), onto_page, window }
  spread(shape.frame, view, _ => {})
}

pub data TooManyCopies { most: Int }

// The tile itself, and just the copies that reach a page, which may lie anywhere and be any size.
// Fails as soon as there are more than `most`.
pub fn cover_page(shape: Tile, onto_page: Affine, page: Bounds, most: Int) -> List<TileCopy> {
  claim if succeeds {
    every i in 0..result.size {
      every j in i + 1..result.size { result[i].placement != result[j].placement }
    }
  }

  var view = View { grid: shape.scheme().grid, outline: shape.outline(), onto_page, window: page }

  // Copies are found from neighbor to neighbor, so the window has to reach from the page to the
  // tile. If it only touched the tile, rounding could hide the neighbor that meets it there.
  ring = view.ring(Placement {})
  nearest = ring.min_by(at => page.squared_gap(at)) else panic("it has corners")
  slack = point(1e-6, 1e-6) * Bounds.around(ring).longer_side()
  view.window = Bounds.around([page.low, page.high, nearest - slack, nearest + slack])

  var count = 0
  copies = spread(shape.frame, view, placement => {
    if view.is_needed(placement, page) { count += 1 }
    if count > most { fail TooManyCopies { most } }
  })

  copies.filter(placed => view.is_needed(placed.placement, page))
}

// `on_found` is told of each copy, and can stop the search by failing.
fn spread<E>(frame: Frame, view: View, on_found: fn(Placement) fails E) -> List<TileCopy> {
  // No copy is there twice.
  claim if succeeds {
    every i in 0..result.size {
      every j in i + 1..result.size { result[i].placement != result[j].placement }
    }
  }

  // Each is the tile itself, or an earlier copy's neighbor.
  claim if succeeds {
    every i in 0..result.size { follows(result, i, frame.moves, result[i].placement) }
  }

  // None is missing: the tile and every copy's neighbors are there, unless they're out of sight.
  claim if succeeds { is_settled(result, view, Placement {}) }
  claim if succeeds {
    every placed in result {
      every move in frame.moves { is_settled(result, view, placed.placement.after(move)) }
    }
  }

  var waiting: List<TileCopy> = [TileCopy {}]
  var seen = Set.of([Placement {}]), copies = List<TileCopy>()
  while waiting.pop() is some(visit) {
    // No copy waits twice. That only so many of them reach the window is geometry, which is tested.
    decreases (Int.max_value() - seen.size, waiting.size)
    invariant is_sorted_out(copies, waiting, seen, frame.moves, view)
    invariant every placed in copies {
      every move in frame.moves { seen.has(placed.placement.after(move)) }
    }

    if not view.shows(visit.placement) { continue }

    on_found(visit.placement)
    copies.push(visit)
    for edge in 0..frame.moves.size {
      invariant is_sorted_out(copies, waiting, seen, frame.moves, view)
      invariant every i in 0..copies.size - 1 {
        every earlier in frame.moves { seen.has(copies[i].placement.after(earlier)) }
      }

      invariant every k in 0..edge { seen.has(visit.placement.after(frame.moves[k])) }

      next = visit.neighbor(frame, edge)
      if seen.has(next.placement) { continue }
      seen.add(next.placement)
      waiting.push(next)
    }
  }

  // Nothing is waiting any more.
  prove every placement in seen { is_settled(copies, view, placement) }
  copies
}

// Whether a placement is the tile's own, or that of a neighbor of one of the first `count` copies.
spec fn follows(copies: [TileCopy], count: Int, moves: [Move], placement: Placement) -> Bool {
  placement == Placement {} or any i in 0..min(count, copies.size) {
    any move in moves { copies[i].placement.after(move) == placement }
  }
}

spec fn is_settled(copies: [TileCopy], view: View, placement: Placement) -> Bool {
  not view.shows(placement) or any placed in copies { placed.placement == placement }
}

// Each placement that's been seen is in just one of the two lists, unless it's out of sight.
spec fn is_sorted_out(
  copies: [TileCopy],
  waiting: [TileCopy],
  seen: Set<Placement>,
  moves: [Move],
  view: View,
) -> Bool {
  seen.has(Placement {})
    and (every placement in seen {
      is_settled(copies, view, placement) or any next in waiting { next.placement == placement }
    })
    and (every i, placed in copies {
      seen.has(placed.placement)
        and follows(copies, i, moves, placed.placement)
        and every j in 0..i { copies[j].placement != placed.placement }
    })
    and every i, next in waiting {
      seen.has(next.placement)
        and follows(copies, copies.size, moves, next.placement)
        and (every j in 0..i { waiting[j].placement != next.placement })
        and every placed in copies { placed.placement != next.placement }
    }
}

// Goes side by side, since the bounds of a long, thin tile would take in a great many copies.
fn View.shows(self, placement: Placement) -> Bool {
  ring = @ring(placement)
  for i, at in ring {
    if Bounds.around([at, ring[(i + 1) % ring.size]]).overlaps(@window) { return true }
  }

  false
}

fn View.is_needed(self, placement: Placement, page: Bounds) -> Bool {
  placement == Placement {} or page.meets(@ring(placement))
}

// A copy's outline on the page.
fn View.ring(self, placement: Placement) -> List<Point> {
  onto_page = @onto_page.after(placement.in_plane(@grid))
  @outline.map(at => onto_page.apply(at))
}
