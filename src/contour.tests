import ./grid { spot }
import ./plane { point }
import ./scheme { Frame }

// A brick whose top edge has a spike that stops `gap` steps of the grid short of its right side.
fn spiked_brick(gap: Int) -> Tile {
  frame = Frame(:slide, [
    spot(0, 0),
    spot(250_000, 0),
    spot(500_000, 0),
    spot(500_000, 250_000),
    spot(0, 0),
  ])
  var draft = List.filled_by(6, k => copy frame.corners[k..k + 2])
  draft[0].insert(1, spot(125_000 + 750_000 - gap, 100_000))
  draft[3].insert(1, spot(375_000, 250_000))
  Tile.average(frame, draft) else panic("the spike stops short")
}

const onto_page = Affine.scaling(point(100, 100))

test "a tile is written to a hundredth of a pixel" {
  contour = Contour(spiked_brick(123_456), onto_page)
  expect contour.path_data()
    == "M0.00,0.00 87.65,10.00 50.00,0.00 100.00,0.00 100.00,50.00 137.65,60.00 50.00,50.00 0.00,50.00Z"
  expect contour.edge_path_data(0) == "M0.00,0.00 87.65,10.00 50.00,0.00"
}

test "a tile that all but touches itself gets as many more places as it needs" {
  expect Contour(spiked_brick(100), onto_page).places == 2
  expect Contour(spiked_brick(10), onto_page).places == 3
  expect Contour(spiked_brick(1), onto_page).edge_path_data(0)
    == "M0.0000,0.0000 99.9999,10.0000 50.0000,0.0000"
  expect Contour(spiked_brick(1), Affine {}).places == 6
}
