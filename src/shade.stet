// Colors the copies of any scheme's tile with three colors, going from neighbor to neighbor.
import ./scheme { Scheme }

// A copy's color, and what it takes to know its neighbors'. Each of those has the next color or the
// one before, and `sense` says which is across edge 0. A crosswise copy is a quarter turn from the
// tile. Two copies with the same shade have the same colors all around them, however far you go.
pub data Shade { color: Third = 0, sense: Sign = 1, is_crosswise: Bool = false }

type Third = Int where 0 <= it < 3
type Sign = Int where it == 1 or it == -1

// The shade of the neighbor that an edge's move leads to.
pub fn Shade.after(self, scheme: Scheme, edge: Size) -> Shade {
  require edge < scheme.edge_count()
  claim result.color != @color

  // The move lays `edge` on its partner, so the neighbor is across the partner.
  pairing = scheme.pairing(edge)
  change = @sense * step_across(scheme, @is_crosswise, pairing.partner)
  is_crosswise = @is_crosswise != (pairing.turn is :quarter_left | :quarter_right)
  Shade {
    color: (@color + change).floor_mod(3),
    sense: -change * step_across(scheme, is_crosswise, edge),
    is_crosswise,
  }
}

// Whether the color across an edge is the one that's across edge 0, or the other. Where three
// copies meet, it has to change from one edge to the next. Where six do, it stays. Four meet as
// a, b, a, c, so it changes for every other copy.
table step_across(scheme: Scheme, is_crosswise: Bool, edge: Size) -> Sign {
  :quarter_turn     | false | 2 or 4      => -1
  :quarter_turn     | true  | 1 or 4      => -1
  :quarter_turn     | _     | _           => 1
  :sixth_turn       | _     | 1 or 4      => -1
  :sixth_turn       | _     | _           => 1
  :sixth_turn_other | _     | 2 or 4      => -1
  :sixth_turn_other | _     | _           => 1
  _                 | _     | 1 or 3 or 5 => -1
  _                 | _     | _           => 1
}
