// Finds the unknowns that bring some points, each linear in them, nearest to their targets.
import ./plane { Point }

pub const max_unknowns = 10

pub type LeastSquares {
  unknowns: Size,
  normal: [[F64; max_unknowns]; max_unknowns] = [[0.0; max_unknowns]; max_unknowns],
  right_side: [F64; max_unknowns] = [0.0; max_unknowns],
  target_squares: F64 = 0.0,
}

pub fn LeastSquares.new(unknowns: Size) -> LeastSquares {
  require unknowns <= max_unknowns

  LeastSquares { unknowns }
}

// Asks for a point to be near `target`. The point is the sum of each unknown times its effect.
pub fn LeastSquares.pull(edit self, effects: [Point], target: Point, weight: F64) {
  require effects.size == @unknowns

  @target_squares += weight * target.length_squared()
  for row, effect in effects {
    @right_side[row] += weight * effect.dot(target)
    for column in row..effects.size { @normal[row][column] += weight * effect.dot(effects[column]) }
  }
}

// `error` is the weighted sum of the squared distances that remain.
pub data Solution { values: [F64; max_unknowns], error: F64 }

// The pulls have to determine every unknown. The normal matrix is then positive definite, so
// elimination needs no pivoting, and only the upper triangle is kept.
pub fn LeastSquares.solve(self) -> Solution {
  var rows = copy @normal, values = copy @right_side
  for pivot in 0..@unknowns {
    for row in pivot + 1..@unknowns {
      factor = rows[pivot][row] / rows[pivot][pivot]
      for column in row..@unknowns { rows[row][column] -= factor * rows[pivot][column] }
      values[row] -= factor * values[pivot]
    }
  }

  var error = @target_squares
  for row in reverse 0..@unknowns {
    for column in row + 1..@unknowns { values[row] -= rows[row][column] * values[column] }
    values[row] /= rows[row][row]
    error -= values[row] * @right_side[row]
  }

  Solution { values, error }
}
