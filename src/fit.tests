import ./layout { Layout }
import ./sketch { Sketch, Stroke }
import ./track { Track, lap }

// A lopsided blob that no scheme fits exactly, cut into edges of different lengths.
fn blob_edges(scheme: Scheme, start: Int) -> List<List<Point>> {
  points = List.filled_by(60, i => {
    angle = F64(i) * pi / 30.0
    point(1.2 * angle.cos(), angle.sin())
      * (1.0 + 0.1 * (3.0 * angle).sin() + 0.05 * (5.0 * angle).cos())
  })

  count = scheme.edge_count()
  marks = List.filled_by(count, k => start + k * lap / count + k % 3 * 30)
  Layout { scheme, marks }.cut(Track(Sketch([Stroke { points }])), 60)
}

fn measured_error(found: Fit, edges: [List<Point>]) -> F64 {
  ring = tile.join(edges)
  var total = 0.0
  for i, at in found.tile.outline() { total += (at - found.pose.apply(ring[i])).length_squared() }
  total / F64(ring.size)
}

// The error of moving each corner to the tile's, and each other point halfway to its twin.
fn plain_error(found: Fit, edges: [List<Point>]) -> F64 {
  frame = found.tile.frame
  posed = edges.map(edge => edge.map(at => found.pose.apply(at)))
  var total = 0.0
  for k, edge in posed {
    total += (edge[0] - frame.scheme.grid.to_plane(frame.corners[k])).length_squared()
    pairing = frame.scheme.pairing(k)
    twins = if pairing.turn.flips() {
      copy posed[pairing.partner]
    } else {
      posed[pairing.partner].reversed()
    }

    move = frame.scheme.grid.in_plane(frame.moves[k])
    for i in 1..edge.size - 1 {
      total += ((move.apply(edge[i]) - twins[i]) / 2.0).length_squared()
    }
  }

  total / F64(tile.join(edges).size)
}

test "the error that's predicted is that of the plain average" (scheme: Scheme, start: u16) {
  edges = blob_edges(scheme, start)
  found = Fitter(scheme).fit(edges) else panic("a blob's tile is simple")
  expect (Fitter(scheme).error(edges) - plain_error(found, edges)).abs() < 1e-6
}

test "a sharp corner on a round outline doesn't become a spike that crosses it" {
  expect Fitter(:sixth_turn).fit(blob_edges(:sixth_turn, 5917)) is not none
}

test "no other turn of the sketch fits better" (scheme: Scheme, start: u16, degrees: u8) {
  edges = blob_edges(scheme, start)
  fitter = Fitter(scheme)
  other = fitter.solve(edges, Affine.rotation(F64(degrees).to_radians()))
  expect fitter.best_pose(edges).error <= other.error + 1e-9
}

test "a shape that already tiles is left as it is, however it's turned" (
  scheme: Scheme,
  degrees: u8,
) {
  first = Fitter(scheme).fit(blob_edges(scheme, 0)) else panic("a blob's tile is simple")
  turn = Affine.rotation(F64(degrees).to_radians())
  edges = first.tile.edges.map(edge => edge.map(at => turn.apply(scheme.grid.to_plane(at))))
  again = Fitter(scheme).fit(edges) else panic("it was simple before")
  expect measured_error(again, edges) < 1e-10
}
