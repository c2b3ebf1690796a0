// A shape that tiles. The only way to make one is to average paired edges.
import ./crossing
import ./grid { Move, Spot }
import ./plane { Point }
import ./scheme { Frame, Scheme }

// Each edge lists its points from its own corner to the next one, and includes both.
pub type Tile { pub readonly frame: Frame, pub readonly edges: List<List<Spot>> }
  claim @edges.size == @frame.scheme.edge_count()
  // The edges join up into one closed outline.
  claim every k in 0..@edges.size {
    @edges[k].size >= 2
      and @edges[k][0] == @frame.corners[k]
      and @edges[k][@edges[k].size - 1] == @frame.corners[k + 1]
  }
  // Paired edges have the same number of points, and match under their assigned move.
  claim every k in 0..@edges.size {
    lands_on(@frame.moves[k], @edges[k], @edges[@frame.scheme.pairing(k).partner])
  }
  // The outline neither crosses nor touches itself.
  claim crossing.is_simple(join(@edges))

spec fn lands_on(move: Move, edge: [Spot], partner: [Spot]) -> Bool {
  edge.size == partner.size and every i in 0..edge.size {
    move.takes(edge[i], partner[if move.turn.flips() { i } else { edge.size - 1 - i }])
  }
}

// Averages each edge of a draft with its partner, or returns none if the result crosses itself.
// The frame and the draft are at half size, so a sum is an average and nothing is rounded. The
// frame's corners stand in for the ends of the draft's edges.
pub fn Tile.average(half: Frame, draft: [List<Spot>]) -> Tile? {
  require draft.size == half.scheme.edge_count()
  require every k in 0..draft.size {
    draft[k].size >= 2 and draft[k].size == draft[half.scheme.pairing(k).partner].size
  }

  frame = half.doubled()
  edges = List.filled_by(draft.size, k => {
    partner = half.scheme.pairing(k).partner
    back = half.moves[partner]
    last = draft[k].size - 1
    List.filled_by(last + 1, i => {
      if i == 0 { return frame.corners[k] }
      if i == last { return frame.corners[k + 1] }
      draft[k][i].plus(back.apply(draft[partner][if back.turn.flips() { i } else { last - i }]))
    })
  })

  if crossing.is_simple(join(edges)) { Tile { frame, edges } } else { none }
}

// Joins edges into a ring that has each corner once.
pub fn join<T: Copy>(edges: [List<T>]) -> List<T> {
  claim identical(result, edges.flat_map(edge => edge[..edge.size - 1]))

  var ring = List<T>()
  for edge in edges { ring.extend(edge[..edge.size - 1]) }
  ring
}

pub fn Tile.scheme(self) -> Scheme { @frame.scheme }

pub fn Tile.outline(self) -> List<Point> { join(@edges).map(at => @scheme().grid.to_plane(at)) }
