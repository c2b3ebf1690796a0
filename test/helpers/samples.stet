// Makes the sketches and tiles that several modules are tested on.
import random
import /src/candidate { Candidate }
import /src/grid { Spot, spot }
import /src/plane { Point }
import /src/scheme { Frame, Scheme }
import /src/search
import /src/sketch { Sketch }
import /src/svg_sketch
import /src/tile { Tile }
import /src/track { Track }

const cat_file: Str = embed "../../examples/cat.svg"

pub fn cat() -> Sketch { Sketch(svg_sketch.read(cat_file)) }

// The top of a sketch's ranking, at quick effort.
pub fn best_tiles(sketch: Sketch, schemes: [Scheme], count: Int = 1) -> List<Candidate> {
  candidate.rank(search.candidates(Track(sketch), schemes, :quick), count)
}

// A brick whose top edge has a spike that stops `gap` steps of the grid short of its right side.
pub fn spiked_brick(gap: Int) -> Tile {
  frame = Frame(:slide, [
    spot(0, 0),
    spot(250_000, 0),
    spot(500_000, 0),
    spot(500_000, 250_000),
    spot(0, 0),
  ])
  var draft = List.filled_by(6, k => copy frame.corners[k..k + 2])
  draft[0].insert(1, spot(125_000 + 750_000 - gap, 100_000))
  draft[3].insert(1, spot(375_000, 250_000))
  Tile.average(frame, draft) else panic("the spike stops short")
}

// Any tile at all, and not only one that the search would find: its corners fall anywhere, and its
// edges zigzag.
pub fn wild_tile(scheme: Scheme, edit rng: random.Rng) -> Tile {
  loop {
    var free = [spot(0, 0); 5]
    for edit corner in free { corner = jitter(edit rng, 400_000) }
    frame = Frame(scheme, free)
    var draft = List<List<Spot>>()
    for k in 0..scheme.edge_count() {
      (start, end) = (frame.corners[k], frame.corners[k + 1])
      var edge: List<Spot> = [start, end]
      for third in 1..=2 {
        along =
          spot(start.x + (end.x - start.x) * third / 3, start.y + (end.y - start.y) * third / 3)
        edge.insert(third, along.plus(jitter(edit rng, 150_000)))
      }

      draft.push(edge)
    }

    if Tile.average(frame, draft) is some(shape) { return shape }
  }
}

// A wild tile's outline, turned to have a positive area as a piece's does.
pub fn wild_outline(scheme: Scheme, edit rng: random.Rng) -> List<Point> {
  outline = wild_tile(scheme, edit rng).outline()
  if plane.signed_area(outline) > 0.0 { outline } else { outline.reversed() }
}

fn jitter(edit rng: random.Rng, most: Int) -> Spot {
  x = rng.below(2 * most) - most
  spot(x, rng.below(2 * most) - most)
}
