// Makes random tiles for tests.
import random
import /src/grid { Spot, spot }
import /src/scheme { Frame, Scheme }
import /src/tile { Tile }

// Any tile at all, and not only one that the search would find: its corners fall anywhere, and its
// edges zigzag.
pub fn wild_tile(scheme: Scheme, edit rng: random.Rng) -> Tile {
  loop {
    var free = [spot(0, 0); 5]
    for edit corner in free { corner = jitter(edit rng, 400_000) }
    frame = Frame(scheme, free)
    var draft = List<List<Spot>>()
    for k in 0..scheme.edge_count() {
      (start, end) = (frame.corners[k], frame.corners[k + 1])
      var edge: List<Spot> = [start, end]
      for third in 1..=2 {
        along =
          spot(start.x + (end.x - start.x) * third / 3, start.y + (end.y - start.y) * third / 3)
        edge.insert(third, along.plus(jitter(edit rng, 150_000)))
      }

      draft.push(edge)
    }

    if Tile.average(frame, draft) is some(shape) { return shape }
  }
}

fn jitter(edit rng: random.Rng, most: Int) -> Spot {
  x = rng.below(2 * most) - most
  spot(x, rng.below(2 * most) - most)
}
