const corner = [point(1, 1), point(5, 1), point(1, 4)]

test "a ring's area changes sign with its direction" {
  expect signed_area(corner) == 6.0
  expect signed_area(corner.reversed()) == -6.0
  expect signed_area(corner[..2]) == 0.0
}

test "bounds hold every point" {
  bounds = Bounds.around(corner)
  expect bounds == Bounds { low: point(1, 1), high: point(5, 4) }
  expect bounds.center() == point(3, 2.5) and bounds.longer_side() == 4.0
}

test "the centroid goes by area, and not by where the points are crowded" {
  expect centroid([point(0, 0), point(1, 0), point(2, 0), point(6, 0), point(6, 2), point(0, 2)])
    == point(3, 1)
}

test "maps compose from right to left, and can be undone" {
  shear = Affine { y_axis: point(1, 2), origin: point(10, 0) }
  flip = Affine { x_axis: point(-1, 0) }
  expect shear.after(flip).apply(point(3, 1)) == point(8, 2)
  expect shear.inverse().apply(point(8, 2)) == point(-3, 1)
}

test "a ring contains only what's inside it" {
  expect contains(corner, point(2, 2))
  expect not contains(corner, point(4, 3)) and not contains(corner, point(0, 2))
}

test "bounds meet a ring that crosses them, holds them or lies in them, and no other" {
  triangle = [point(0, 0), point(10, 0), point(0, 10)]
  expect Bounds { low: point(4, 4), high: point(7, 7) }.meets(triangle)
  expect Bounds { low: point(1, 1), high: point(2, 2) }.meets(triangle)
  expect Bounds { low: point(-1, -1), high: point(30, 30) }.meets(triangle)
  expect not Bounds { low: point(6, 6), high: point(7, 7) }.meets(triangle)
  expect not Bounds { low: point(11, -1), high: point(12, 1) }.meets(triangle)
}
