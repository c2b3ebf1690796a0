// The ways to pair a tile's edges. These are the nine most general isohedral tilings, one of them
// in both hands. Every other way for one shape to tile by symmetries is a special case of them.
import ./grid { Grid, Move, Spot, Turn, spot }

// `code` is Heesch's name, with a letter for each edge. T slides, G flips, C turns halfway about
// its own middle, and C3, C4 and C6 turn about a corner by a third, a quarter and a sixth.
pub table Scheme   | code: Str      | grid: Grid  | title: Str {
  slide            | "TTTTTT"       | :square     | "Slides"
  flip_adjacent    | "TG1G1TG2G2"   | :square     | "Flips between adjacent edges"
  flip_across      | "TG1G2TG2G1"   | :square     | "Flips across the tile"
  half_turn        | "TCCTCC"       | :square     | "Half turns"
  half_turn_flip   | "TGGTCC"       | :square     | "Half turns and a flip"
  crossed_flips    | "G1CG2G1G2C"   | :square     | "Half turns and crossed flips"
  third_turn       | "C3C3C3C3C3C3" | :triangular | "Third turns"
  quarter_turn     | "C4C4C4C4C"    | :square     | "Quarter turns"
  sixth_turn       | "C3C3C6C6C"    | :triangular | "Sixth turns"
  sixth_turn_other | "C6C6C3C3C"    | :triangular | "Sixth turns, the other way around"
}

// The name that --scheme takes.
pub fn Scheme.option(self) -> Text { @name.replace("_", "-") }

pub fn Scheme.edge_count(self) -> Size {
  if self is :quarter_turn | :sixth_turn | :sixth_turn_other { 5 } else { 6 }
}

// An edge's move has this turn, and lays it on this partner, which may be the edge itself.
pub data Pairing { partner: Size, turn: Turn }

fn to(partner: Size, turn: Turn) -> Pairing { Pairing { partner, turn } }

// Edge k runs from corner k to the next corner.
pub fn Scheme.pairing(self, edge: Size) -> Pairing {
  require edge < @edge_count()

  match self {
    :slide => to((edge + 3) % 6, :no_turn)
    :flip_adjacent => match edge {
      0 | 3 => to(3 - edge, :no_turn)
      1 | 2 => to(3 - edge, :flip_y)
      else => to(9 - edge, :flip_y)
    }
    :flip_across => if edge is 0 | 3 { to(3 - edge, :no_turn) } else { to(6 - edge, :flip_y) }
    :half_turn => if edge is 0 | 3 { to(3 - edge, :no_turn) } else { to(edge, :half) }
    :half_turn_flip => match edge {
      0 | 3 => to(3 - edge, :no_turn)
      1 | 2 => to(3 - edge, :flip_y)
      else => to(edge, :half)
    }
    :crossed_flips => match edge {
      0 | 3 => to(3 - edge, :flip_y)
      2 | 4 => to(6 - edge, :flip_x)
      else => to(edge, :half)
    }
    :third_turn => hinge(edge, :third_right, :third_left)
    :quarter_turn => if edge < 4 {
      hinge(edge, :quarter_right, :quarter_left)
    } else {
      to(4, :half)
    }
    :sixth_turn => match edge {
      0 | 1 => hinge(edge, :third_right, :third_left)
      2 | 3 => hinge(edge, :sixth_right, :sixth_left)
      else => to(4, :half)
    }
    :sixth_turn_other => match edge {
      0 | 1 => hinge(edge, :sixth_right, :sixth_left)
      2 | 3 => hinge(edge, :third_right, :third_left)
      else => to(4, :half)
    }
  }
}

// An even edge and the one after it swing onto each other, about the corner between them.
fn hinge(edge: Size, forward: Turn, back: Turn) -> Pairing {
  if edge % 2 == 0 { to(edge + 1, forward) } else { to(edge - 1, back) }
}

// The pairings come around again after this many edges.
pub fn Scheme.cycle_length(self) -> Size {
  match self {
    :slide => 1
    :third_turn => 2
    :flip_adjacent | :flip_across | :half_turn => 3
    :half_turn_flip | :crossed_flips | :quarter_turn | :sixth_turn | :sixth_turn_other =>
      @edge_count()
  }
}

pub fn Scheme.has_flips(self) -> Bool {
  self is :flip_adjacent | :flip_across | :half_turn_flip | :crossed_flips
}

// A tile's corners, and the move that lays each edge on its partner. The last corner is the first
// one again.
pub type Frame {
  pub readonly scheme: Scheme,
  pub readonly corners: List<Spot>,
  pub readonly moves: List<Move>,
}
  claim @moves.size == @scheme.edge_count() and @corners.size == @moves.size + 1
  claim @corners[@moves.size] == @corners[0]
  claim every k in 0..@moves.size { is_assigned(@scheme, @corners, k, @moves[k]) }

// A move has its scheme's turn. A flip lays an edge on its partner start to start, and any other
// move lays it start to end.
spec fn is_assigned(scheme: Scheme, corners: [Spot], edge: Size, move: Move) -> Bool {
  Pairing { partner, turn } = scheme.pairing(edge)
  move.turn == turn
    and move.takes(corners[edge], corners[if turn.flips() { partner } else { partner + 1 }])
    and move.takes(corners[edge + 1], corners[if turn.flips() { partner + 1 } else { partner }])
}

// Any `free` gives corners that fit the scheme. The corners and the slides are linear in it, which
// the least-squares fit relies on. Only one scheme needs all ten coordinates.
pub fn Frame.new(scheme: Scheme, free: [Spot; 5]) -> Frame {
  claim result.scheme == scheme

  [a, b, c, d, e] = free
  later = match scheme {
    :slide => [c, d, d.plus(a).minus(b), d.plus(a).minus(c)]
    :flip_adjacent => {
      third = spot(2 * c.x - b.x, b.y)
      fourth = third.plus(a).minus(b)
      [c, third, fourth, spot(a.x + c.x - b.x, d.y)]
    }
    :flip_across => {
      third = spot(b.x, d.y)
      [c, third, third.plus(a).minus(b), spot(a.x + b.x - c.x, a.y + c.y - b.y)]
    }
    :half_turn => [c, d, d.plus(a).minus(b), e]
    :half_turn_flip => {
      third = spot(2 * c.x - b.x, b.y)
      [c, third, third.plus(a).minus(b), d]
    }
    :crossed_flips => {
      fourth = d.plus(Turn.flip_y.apply(b.minus(a)))
      [c, d, fourth, fourth.plus(Turn.flip_x.apply(d.minus(c)))]
    }
    :third_turn => {
      second = swing(a, b, :third_right)

      // The three hinges form an equilateral triangle.
      [second, c, swing(second, c, :third_right), swing(c, b, :sixth_left)]
    }
    :quarter_turn => two_hinges(a, b, c, :quarter_right, :quarter_right)
    :sixth_turn => two_hinges(a, b, c, :third_right, :sixth_right)
    :sixth_turn_other => two_hinges(a, b, c, :sixth_right, :third_right)
  }

  var corners: List<Spot> = [a, b, later[0], later[1], later[2], later[3]]
  if scheme.edge_count() == 6 { corners.push(a) }

  moves = List.filled_by(scheme.edge_count(), edge => {
    Pairing { partner, turn } = scheme.pairing(edge)
    landing = corners[if turn.flips() { partner } else { partner + 1 }]
    Move { turn, slide: landing.minus(turn.apply(corners[edge])) }
  })

  Frame { scheme, corners, moves }
}

// Corners 2 to 5 of a pentagon that has hinges at corners 1 and 3.
fn two_hinges(
  start: Spot,
  first: Spot,
  second: Spot,
  first_turn: Turn,
  second_turn: Turn,
) -> [Spot; 4] {
  between = swing(start, first, first_turn)
  [between, second, swing(between, second, second_turn), start]
}

fn swing(at: Spot, pivot: Spot, turn: Turn) -> Spot { pivot.plus(turn.apply(at.minus(pivot))) }

pub fn Frame.doubled(self) -> Frame {
  Frame {
    scheme: @scheme,
    corners: @corners.map(corner => corner.plus(corner)),
    moves: @moves.map(move => Move { turn: move.turn, slide: move.slide.plus(move.slide) }),
  }
}
