// Where a scheme's corners sit along the outline, and which points of paired edges go together.
import ./plane { Point }
import ./scheme { Scheme }
import ./track { Track, lap }

// The marks cut each edge into the same number of legs, and every edge starts at one. Each leg is
// averaged with the matching leg of the partner, so sliding a mark lines up a fin with a notch.
pub data Layout { scheme: Scheme, marks: List<Int> }

fn Layout.legs_per_edge(self) -> Size { @marks.size / @scheme.edge_count() }

fn Layout.leg_length(self, leg: Size) -> Int {
  end = if leg + 1 == @marks.size { @marks[0] + lap } else { @marks[leg + 1] }
  end - @marks[leg]
}

fn Layout.twin(self, leg: Size) -> Size {
  legs = @legs_per_edge()
  pairing = @scheme.pairing(leg / legs)
  pairing.partner * legs + if pairing.turn.flips() { leg % legs } else { legs - 1 - leg % legs }
}

// Cuts the outline into edges with about `point_count` points in all, and the same number in each
// edge of a pair.
pub fn Layout.cut(self, outline: Track, point_count: Int) -> List<List<Point>> {
  legs = @legs_per_edge()
  List.filled_by(@scheme.edge_count(), edge => {
    var points: List<Point> = [outline.at(@marks[edge * legs])]
    for leg in edge * legs..(edge + 1) * legs {
      length = @leg_length(leg)
      steps = ((length + @leg_length(@twin(leg))) * point_count).ceil_div(2 * lap)
      for step in 1..=steps { points.push(outline.at(@marks[leg] + length * step / steps)) }
    }

    points
  })
}

// Cuts each leg in half.
pub fn Layout.subdivided(self) -> Layout {
  var marks = List<Int>()
  for leg, mark in @marks { marks.extend([mark, mark + @leg_length(leg) / 2]) }
  Layout { scheme: @scheme, marks }
}

// Slides one mark along the outline, or returns none if it would reach a neighbor.
pub fn Layout.nudged(self, index: Size, offset: Int) -> Layout? {
  var moved = copy self
  moved.marks[index] += offset
  before = (index - 1).floor_mod(@marks.size)
  if moved.leg_length(before) > 0 and moved.leg_length(index) > 0 { moved } else { none }
}

// Whether each corner is within a short way of the other layout's.
pub fn Layout.is_near(self, other: Layout) -> Bool {
  require @marks.size == other.marks.size

  for index in 0..@marks.size by @legs_per_edge() {
    apart = (@marks[index] - other.marks[index]).floor_mod(lap)
    if min(apart, lap - apart) > lap / 20 { return false }
  }

  true
}

// Every layout whose corners are on `stops` evenly spaced marks, and whose paired edges are equally
// long. Of those that differ only in which corner is called the first, there's just one.
pub fn all_even(scheme: Scheme, stops: Int) -> List<Layout> {
  require stops > 0 and lap % stops == 0

  var layouts = List<Layout>()
  for lengths in edge_lengths(scheme, [], stops) {
    for start in 0..stops {
      marks = List.filled_by(lengths.size, edge => (start + lengths[..edge].sum()) * (lap / stops))
      if marks[marks.size - scheme.cycle_length()] < lap { layouts.push(Layout { scheme, marks }) }
    }
  }

  layouts
}

// Every way to share what's left among the edges that come after those chosen.
fn edge_lengths(scheme: Scheme, chosen: [Int], left: Int) -> List<List<Int>> {
  if chosen.size == scheme.edge_count() {
    return if left == 0 { [copy chosen] } else { [] }
  }

  partner = scheme.pairing(chosen.size).partner
  var ways = List<List<Int>>()
  for length in 1..=left {
    if partner >= chosen.size or length == chosen[partner] {
      ways.append(edge_lengths(scheme, chosen + [length], left - length))
    }
  }

  ways
}
