test "a spot survives the trip to the plane and back" (grid: Grid, x: i32, y: i32) {
  expect grid.nearest(grid.to_plane(spot(x, y))) == spot(x, y)
}

test "each turn is through the angle that it's named for" {
  turns: List<(Grid, Turn, F64)> = [
    (:square, :no_turn, 0),
    (:square, :half, 180),
    (:square, :quarter_left, 90),
    (:square, :quarter_right, -90),
    (:triangular, :half, 180),
    (:triangular, :third_left, 120),
    (:triangular, :third_right, -120),
    (:triangular, :sixth_left, 60),
    (:triangular, :sixth_right, -60),
  ]
  for (grid, turn, degrees) in turns {
    at = spot(300_000, 700_000)
    from = grid.to_plane(at)
    angle = degrees.to_radians()
    expected = from * angle.cos() + point(-from.y, from.x) * angle.sin()
    expect (grid.to_plane(turn.apply(at)) - expected).length() < 1e-12
  }
}

test "a move turns first and slides second" {
  expect Move { turn: :flip_x, slide: spot(10, 1) }.apply(spot(2, 3)) == spot(8, 4)
}

test "a move does the same in the plane as on the grid" (grid: Grid, turn: Turn, x: i16, y: i16) {
  move = Move { turn, slide: spot(5000, -7000) }
  moved = grid.in_plane(move).apply(grid.to_plane(spot(x, y)))
  expect grid.nearest(moved) == move.apply(spot(x, y))
}
