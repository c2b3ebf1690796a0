// Why every tile covers the page. By Poincaré's polygon theorem, the copies of a simple polygon
// leave no gaps and no overlaps if rigid moves pair its edges, each laying a copy on the far side
// of the edge, and if the copies around each corner close up after one full turn. A Tile is simple
// and its edges match, by its own claims. The rest of those conditions are proved here, but the
// theorem itself isn't.
import ./grid { ExactSpot, Grid, Move, Turn }
import ./scheme { Frame, Scheme }
import ./shade { Shade }
import ./tile { Tile }

pub proof fn no_move_stretches(frame: Frame, edge: Size, a: ExactSpot, b: ExactSpot) {
  require edge < frame.moves.size

  spec move = frame.moves[edge]
  claim frame.scheme.grid.squared_distance(move.image(a), move.image(b))
    == frame.scheme.grid.squared_distance(a, b)

  turn_keeps_distances(frame.scheme.grid, move, a, b)
}

proof fn turn_keeps_distances(grid: Grid, move: Move, a: ExactSpot, b: ExactSpot) {
  require suits(grid, move.turn)
  claim grid.squared_distance(move.image(a), move.image(b)) == grid.squared_distance(a, b)
}

spec fn suits(grid: Grid, turn: Turn) -> Bool {
  match turn {
    :no_turn | :half => true
    :quarter_left | :quarter_right | :flip_x | :flip_y => grid is :square
    :third_left | :third_right | :sixth_left | :sixth_right => grid is :triangular
  }
}

// A tile is its neighbor's neighbor.
pub proof fn partners_undo_each_other(frame: Frame, edge: Size, at: ExactSpot) {
  require edge < frame.moves.size

  spec partner = frame.scheme.pairing(edge).partner
  claim frame.scheme.pairing(partner).partner == edge
  claim frame.moves[partner].image(frame.moves[edge].image(at)) == at
}

// Whatever is to the left of a side goes to the right of the side that it's laid on. So a copy and
// its neighbor lie on opposite sides of the edge that they share.
pub proof fn neighbors_lie_on_the_far_side(shape: Tile, edge: Size, side: Size, at: ExactSpot) {
  require edge < shape.edges.size, side + 1 < shape.edges[edge].size

  spec move = shape.frame.moves[edge]
  spec own = shape.edges[edge]
  spec partner = shape.edges[shape.frame.scheme.pairing(edge).partner]
  spec twin = if move.turn.flips() { side } else { own.size - 2 - side }
  claim leftness(partner[twin].exact(), partner[twin + 1].exact(), move.image(at))
    == -leftness(own[side].exact(), own[side + 1].exact(), at)

  spec (from, to) = (own[side].exact(), own[side + 1].exact())
  only_flips_swap_sides(move, from, to, at)
}

proof fn only_flips_swap_sides(move: Move, from: ExactSpot, to: ExactSpot, at: ExactSpot) {
  claim if move.turn.flips() {
    leftness(move.image(from), move.image(to), move.image(at)) == -leftness(from, to, at)
  } else {
    leftness(move.image(to), move.image(from), move.image(at)) == -leftness(from, to, at)
  }
}

spec fn leftness(from: ExactSpot, to: ExactSpot, at: ExactSpot) -> Int {
  (to.x - from.x) * (at.y - from.y) - (to.y - from.y) * (at.x - from.x)
}

// Going from copy to copy around a corner leads back to the first copy, exactly where it was.
pub proof fn corners_close_up(frame: Frame, corner: Size, at: ExactSpot) {
  require corner < frame.moves.size

  spec start = Walker { edge: corner, is_at_start: true, at }
  claim walk(frame, start, copies_at(frame.scheme, corner)) == start
}

// A copy's shade comes from whichever neighbor it was found by. By the same theorem, any two routes
// to it differ only by steps there and back, and by trips around corners. Neither changes a shade.
pub proof fn shades_come_back(scheme: Scheme, edge: Size, shade: Shade) {
  require edge < scheme.edge_count()
  claim shade.after(scheme, edge).after(scheme, scheme.pairing(edge).partner) == shade
}

pub proof fn shades_close_up(frame: Frame, corner: Size, at: ExactSpot, shade: Shade) {
  require corner < frame.moves.size

  spec start = Walker { edge: corner, is_at_start: true, at }
  claim shade_after_walk(frame, start, shade, copies_at(frame.scheme, corner)) == shade
}

spec fn shade_after_walk(frame: Frame, from: Walker, shade: Shade, steps: Int) -> Shade {
  if steps <= 0 or not (0 <= from.edge < frame.moves.size) { return shade }

  // The neighbor across an edge is placed by its partner's move.
  beyond = shade.after(frame.scheme, frame.scheme.pairing(from.edge).partner)
  shade_after_walk(frame, cross(frame, from), beyond, steps - 1)
}

// The trip takes a whole number of turns at each corner. It's just one, since a single turn at each
// already uses up all the degrees that a polygon's corners have.
pub proof fn corners_go_around_once(scheme: Scheme) {
  spec count = scheme.edge_count()
  claim range_list(0, count).sum(corner => 360 / copies_at(scheme, corner)) == 180 * (count - 2)
}

spec fn copies_at(scheme: Scheme, corner: Int) -> Int {
  match (scheme, corner) {
    (:quarter_turn, 1 | 3) => 4
    (:sixth_turn, 3) | (:sixth_turn_other, 1) => 6
    else => 3
  }
}

// Stands at one end of the edge that it'll cross next. `at` is some spot on the page, as the copy
// that it's in sees it.
spec data Walker { edge: Int, is_at_start: Bool, at: ExactSpot }

spec fn walk(frame: Frame, from: Walker, steps: Int) -> Walker {
  if steps <= 0 { from } else { walk(frame, cross(frame, from), steps - 1) }
}

// Crosses into the neighbor, and faces the other edge that it has at this corner.
spec fn cross(frame: Frame, from: Walker) -> Walker {
  count = frame.moves.size
  if not (0 <= from.edge < count) { return from }

  move = frame.moves[from.edge]
  partner = frame.scheme.pairing(from.edge).partner
  lands_at_start = from.is_at_start == move.turn.flips()
  edge = if lands_at_start {
    (if partner == 0 { count } else { partner }) - 1
  } else if partner + 1 == count {
    0
  } else {
    partner + 1
  }

  Walker { edge, is_at_start: not lands_at_start, at: move.image(from.at) }
}
