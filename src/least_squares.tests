import ./plane { point }

test "a point settles at the weighted mean of its targets" {
  // The point is (u + v, v), so that the unknowns are coupled.
  effects = [point(1, 0), point(1, 1)]
  var problem = LeastSquares(2)
  problem.pull(effects, point(0, 2), 3)
  problem.pull(effects, point(4, 2), 1)

  solution = problem.solve()
  expect solution.values[0] == -1.0 and solution.values[1] == 2.0
  expect solution.error == 3.0 * 1.0 + 1.0 * 9.0
}
