// A slow, plain model of what a line shuts in, for lines whose points are small whole numbers. The
// page is cut into cells that no line goes through, and flooded from the left and the right.
import /src/plane { Point, point }

// Places that differ in such a drawing differ by far more than this.
const rounding = 1e-9

// The part of a strip that's between two lines, by its heights at the strip's left and right.
data Cell { strip: Size, left: (F64, F64), right: (F64, F64) }

// The area that stays dry.
pub fn dry_area(ring: [Point]) -> F64 {
  lines = List.filled_by(ring.size, i => (ring[i], ring[(i + 1) % ring.size]))
  cuts = cuts_of(lines)
  var dry = List<Cell>(), wet = List<Cell>()
  for strip in 0..cuts.size - 1 {
    (left, right) = (cuts[strip], cuts[strip + 1])
    across = lines
      .filter(((a, b)) => min(a.x, b.x) < (left + right) / 2.0 < max(a.x, b.x))
      .map(((a, b)) => (height(a, b, left), height(a, b, right)))
    heights = (across + [(-1e6, -1e6), (1e6, 1e6)]).sorted_by(ends => ends.0 + ends.1)
    for i in 1..heights.size {
      (low, high) = (heights[i - 1], heights[i])
      cell = Cell { strip, left: (low.0, high.0), right: (low.1, high.1) }
      if i == 1 or i == heights.size - 1 { wet.push(cell) } else { dry.push(cell) }
    }
  }

  while wet.pop() is some(cell) {
    wet.extend(dry.filter(other => are_joined(cell, other, cuts, lines)))
    dry.retain(other => not are_joined(cell, other, cuts, lines))
  }

  dry.sum(cell => {
    width = cuts[cell.strip + 1] - cuts[cell.strip]
    width * (cell.left.1 - cell.left.0 + cell.right.1 - cell.right.0) / 2.0
  })
}

// The x of every point and every crossing, and one beyond them on each side.
fn cuts_of(lines: [(Point, Point)]) -> List<F64> {
  var all: List<F64> = [-1e6, 1e6]
  for (a, b) in lines {
    all.push(a.x)
    for (c, d) in lines {
      share = (c - a).cross(d - c) / (b - a).cross(d - c)
      if 0.0 < share < 1.0 { all.push(a.mix(b, share).x) }
    }
  }

  var cuts = List<F64>()
  for x in all.sorted_by(x => x) {
    if cuts.last() is not some(last) or x - last > rounding { cuts.push(x) }
  }

  cuts
}

fn height(a: Point, b: Point, x: F64) -> F64 { a.mix(b, (x - a.x) / (b.x - a.x)).y }

// Whether two cells share some of a cut, where no upright line walls it off.
fn are_joined(one: Cell, other: Cell, cuts: [F64], lines: [(Point, Point)]) -> Bool {
  (left, right) = if one.strip < other.strip { (one, other) } else { (other, one) }
  if left.strip + 1 != right.strip { return false }

  var low = max(left.right.0, right.left.0)
  walls = lines.filter(((a, b)) => a.x == b.x and (a.x - cuts[right.strip]).abs() < rounding)
  for (a, b) in walls.sorted_by(((a, b)) => min(a.y, b.y)) {
    if min(a.y, b.y) < low + rounding { low = max(low, max(a.y, b.y)) }
  }

  min(left.right.1, right.left.1) - low > rounding
}

expect dry_area([point(0, 0), point(2, 2), point(2, 0), point(0, 2)]) == 2.0

expect dry_area([point(0, 0), point(3, 0), point(0, 2), point(0, 0), point(0, 2), point(3, 0)])
  == 3.0
