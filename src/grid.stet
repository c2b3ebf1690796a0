// A tile's points lie on a fine grid of whole numbers, so that paired edges match exactly and a
// crossing can't be lost to rounding.
import ./plane { Affine, Point, point }

pub data Spot { x: Int, y: Int }

pub fn spot(x: Int, y: Int) -> Spot { Spot { x, y } }

pub fn Spot.plus(self, other: Spot) -> Spot { spot(@x + other.x, @y + other.y) }

pub fn Spot.minus(self, other: Spot) -> Spot { spot(@x - other.x, @y - other.y) }

pub fn Spot.times(self, count: Int) -> Spot { spot(@x * count, @y * count) }

pub fn Spot.dot(self, other: Spot) -> Int { @x * other.x + @y * other.y }

pub fn Spot.cross(self, other: Spot) -> Int { @x * other.y - @y * other.x }

pub fn Spot.in_steps(self) -> Point { point(F64(@x), F64(@y)) }

// The grid's y axis is at 90 degrees to its x axis if it's square, and at 60 if it's triangular.
// A turn by a third or a sixth only takes whole numbers to whole numbers on the triangular one.
pub table Grid | y_axis_x: F64 | y_axis_y: F64 {
  square       | 0.0           | 1.0
  triangular   | 0.5           | 0.8660254037844386
}

// Twice the dot product that two spots have in the plane, which is a whole number of square steps.
pub fn Grid.twice_dot(self, a: Spot, b: Spot) -> Int {
  2 * a.dot(b) + if self is :triangular { a.x * b.y + a.y * b.x } else { 0 }
}

// A spot in arithmetic that can't overflow.
pub spec data ExactSpot { x: Int, y: Int }

pub spec fn Spot.exact(self) -> ExactSpot { ExactSpot { x: @x, y: @y } }

// The corner that follows one on a ring. The code that's checked against it finds that by itself.
pub spec fn next_corner(ring: [Spot], corner: Int) -> Int {
  if corner + 1 == ring.size { 0 } else { corner + 1 }
}

// The square of the distance between two spots, in steps.
pub spec fn Grid.squared_distance(self, a: ExactSpot, b: ExactSpot) -> Int {
  (x, y) = (a.x - b.x, a.y - b.y)
  x * x + y * y + if self is :triangular { x * y } else { 0 }
}

// The longer side of a sketch is this many steps of the grid.
pub const steps_per_unit = 1_000_000

pub fn Grid.to_plane(self, at: Spot) -> Point {
  point(F64(at.x) + F64(at.y) * @y_axis_x, F64(at.y) * @y_axis_y) / F64(steps_per_unit)
}

pub fn Grid.nearest(self, at: Point) -> Spot {
  y = at.y / @y_axis_y
  spot(whole((at.x - y * @y_axis_x) * F64(steps_per_unit)), whole(y * F64(steps_per_unit)))
}

// Rounds a coordinate that's counted in steps.
pub fn whole(steps: F64) -> Int {
  steps.round().to_int() else panic("a tile stays near its sketch")
}

// The part of a move that leaves the origin where it is. Left is from the x axis toward the y axis.
// Quarter turns and flips are for the square grid, and thirds and sixths for the triangular one.
pub type Turn =
  | no_turn
  | half
  | quarter_left
  | quarter_right
  | third_left
  | third_right
  | sixth_left
  | sixth_right
  | flip_x
  | flip_y

pub fn Turn.apply(self, at: Spot) -> Spot {
  claim result.x == @turned_x(at.x, at.y) and result.y == @turned_y(at.x, at.y)

  match self {
    :no_turn => at
    :half => spot(-at.x, -at.y)
    :quarter_left => spot(-at.y, at.x)
    :quarter_right => spot(at.y, -at.x)
    :third_left => spot(-at.x - at.y, at.x)
    :third_right => spot(at.y, -at.x - at.y)
    :sixth_left => spot(-at.y, at.x + at.y)
    :sixth_right => spot(at.x + at.y, -at.x)
    :flip_x => spot(-at.x, at.y)
    :flip_y => spot(at.x, -at.y)
  }
}

// The same turns, in arithmetic that can't overflow.
pub spec fn Turn.turned_x(self, x: Int, y: Int) -> Int {
  match self {
    :no_turn | :flip_y => x
    :half | :flip_x => -x
    :quarter_left | :sixth_left => -y
    :quarter_right | :third_right => y
    :third_left => -x - y
    :sixth_right => x + y
  }
}

pub spec fn Turn.turned_y(self, x: Int, y: Int) -> Int {
  match self {
    :no_turn | :flip_x => y
    :half | :flip_y => -y
    :quarter_left | :third_left => x
    :quarter_right | :sixth_right => -x
    :third_right => -x - y
    :sixth_left => x + y
  }
}

pub fn Turn.flips(self) -> Bool { self is :flip_x | :flip_y }

// A turn or a flip, and then a slide.
pub data Move { turn: Turn, slide: Spot }

pub fn Move.apply(self, at: Spot) -> Spot { @turn.apply(at).plus(@slide) }

pub spec fn Move.takes(self, from: Spot, to: Spot) -> Bool {
  @turn.turned_x(from.x, from.y) + @slide.x == to.x
    and @turn.turned_y(from.x, from.y) + @slide.y == to.y
}

pub spec fn Move.image(self, at: ExactSpot) -> ExactSpot {
  ExactSpot { x: @turn.turned_x(at.x, at.y) + @slide.x, y: @turn.turned_y(at.x, at.y) + @slide.y }
}

// Where any number of moves have taken the grid's axes and origin.
pub data Placement {
  x_axis: Spot = spot(1, 0),
  y_axis: Spot = spot(0, 1),
  origin: Spot = spot(0, 0),
}

pub spec fn Placement.image(self, at: ExactSpot) -> ExactSpot {
  ExactSpot {
    x: @x_axis.x * at.x + @y_axis.x * at.y + @origin.x,
    y: @x_axis.y * at.x + @y_axis.y * at.y + @origin.y,
  }
}

// The placement that makes `first`, and then this one's moves.
pub fn Placement.after(self, first: Move) -> Placement {
  claim every at: ExactSpot { result.image(at) == @image(first.image(at)) }

  Placement {
    x_axis: @linear(first.turn.apply(spot(1, 0))),
    y_axis: @linear(first.turn.apply(spot(0, 1))),
    origin: @linear(first.slide).plus(@origin),
  }
}

fn Placement.linear(self, at: Spot) -> Spot {
  spot(@x_axis.x * at.x + @y_axis.x * at.y, @x_axis.y * at.x + @y_axis.y * at.y)
}

pub fn Placement.in_plane(self, grid: Grid) -> Affine {
  before = Affine { x_axis: grid.to_plane(spot(1, 0)), y_axis: grid.to_plane(spot(0, 1)) }
  after = Affine {
    x_axis: grid.to_plane(@x_axis),
    y_axis: grid.to_plane(@y_axis),
    origin: grid.to_plane(@origin),
  }

  after.after(before.inverse())
}

// What a move on this grid does to the plane.
pub fn Grid.in_plane(self, move: Move) -> Affine { Placement {}.after(move).in_plane(self) }
