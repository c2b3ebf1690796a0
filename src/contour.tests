import /test/helpers/samples { spiked_brick }
import ./plane { point }

const onto_page = Affine.scaling(point(100, 100))

test "a tile is written to a hundredth of a pixel" {
  contour = Contour(spiked_brick(123_456), onto_page)
  expect contour.path_data()
    == "M0.00,0.00 87.65,10.00 50.00,0.00 100.00,0.00 100.00,50.00 137.65,60.00 50.00,50.00 0.00,50.00Z"
  expect contour.edge_path_data(0) == "M0.00,0.00 87.65,10.00 50.00,0.00"
}

test "a tile that all but touches itself gets as many more places as it needs" {
  expect Contour(spiked_brick(100), onto_page).places == 2
  expect Contour(spiked_brick(10), onto_page).places == 3
  expect Contour(spiked_brick(1), onto_page).edge_path_data(0)
    == "M0.0000,0.0000 99.9999,10.0000 50.0000,0.0000"
  expect Contour(spiked_brick(1), Affine {}).places == 6
}
