import ./grid { spot }

// At half size, this is a brick with corners in the middles of its long sides.
const brick = Frame(:slide, [spot(0, 0), spot(10, 0), spot(20, 0), spot(20, 10), spot(0, 0)])

// The brick's straight edges, with one more point in the first edge and in its partner.
fn draft_with(bottom: Spot, top: Spot) -> List<List<Spot>> {
  var draft = List.filled_by(6, k => copy [brick.corners[k], brick.corners[k + 1]][..])
  draft[0].insert(1, bottom)
  draft[3].insert(1, top)
  draft
}

test "a bump on one edge is shared equally with its partner" {
  tile = Tile.average(brick, draft_with(spot(5, -4), spot(15, 10))) else panic("it's simple")
  expect tile.edges[0] == [spot(0, 0), spot(10, -4), spot(20, 0)]
  expect tile.edges[3] == [spot(40, 20), spot(30, 16), spot(20, 20)]
}

test "an edge that turns about its middle is averaged with itself" {
  frame = Frame(:half_turn, [spot(0, 0), spot(0, -30), spot(30, -30), spot(60, -30), spot(30, 0)])

  var draft = List.filled_by(6, k => copy [frame.corners[k], frame.corners[k + 1]][..])
  draft[1] = [spot(0, -30), spot(10, -36), spot(20, -30), spot(30, -30)]
  tile = Tile.average(frame, draft) else panic("it's simple")
  expect tile.edges[1] == [spot(0, -60), spot(20, -66), spot(40, -54), spot(60, -60)]
}

test "a tile that would cross itself is discarded" {
  expect Tile.average(brick, draft_with(spot(5, 12), spot(15, 22))) is none
}

expect join([copy [1, 2, 3][..], copy [3, 4][..], copy [4, 5, 1][..]]) == [1, 2, 3, 4, 5]
