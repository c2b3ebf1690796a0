// The sides of a drawn line on a grid of whole numbers, and a quick way to find those near a place.
import sorted
import ./grid { Spot }
import ./plane { Bounds, Point, point }

// Coordinates run from 0 to this, so that the product of two cross products fits in an i128.
pub const extent = 1 << 30

// Rounding to the grid can leave a point this many steps from a side that it was drawn on.
pub const slack = 2

pub data Side { from: Spot, to: Spot }

pub fn Side.heading(self) -> Spot { @to.minus(@from) }

fn Side.middle(self) -> Point { @from.plus(@to).in_steps() / 2.0 }

pub fn Side.reversed(self) -> Side { Side { from: @to, to: @from } }

// Positive if `at` is on the left, which is from the x axis toward the y axis.
pub fn Side.leftness(self, at: Spot) -> Int { @heading().cross(at.minus(@from)) }

// Whether the side goes through a point, or within the slack of it, somewhere between its ends.
pub fn Side.passes(self, at: Spot) -> Bool {
  (heading, off) = (@heading(), i128(@leftness(at)))
  0 < heading.dot(at.minus(@from)) < heading.dot(heading)
    and off * off <= i128(slack * slack) * heading.dot(heading)
}

// Whether each side has an end on either hand of the other.
pub fn Side.crosses(self, other: Side) -> Bool {
  @leftness(other.from).sign() * @leftness(other.to).sign() < 0
    and other.leftness(@from).sign() * other.leftness(@to).sign() < 0
}

// A tree of boxes, each around some sides that are close together. Only the leaves hold sides.
pub type SideIndex { box: TiltedBox, halves: List<SideIndex> = [], sides: List<Side> = [] }

const most_in_leaf = 8

pub fn SideIndex.new(take sides: List<Side>) -> SideIndex { tree_of(edit sides) }

fn tree_of(edit sides: [Side]) -> SideIndex {
  require sides.size > 0
  decreases sides.size

  box = TiltedBox(sides)
  if sides.size <= most_in_leaf { return SideIndex { box, sides: copy sides } }

  (middle, direction) = (sides.size / 2, box.parting_direction(sides))
  sorted.select_nth(
    edit sides,
    middle,
    (a, b) => direction.dot(a.middle()) < direction.dot(b.middle()),
  )
  SideIndex { box, halves: [tree_of(edit sides[..middle]), tree_of(edit sides[middle..])] }
}

// Each side that comes within the slack of a segment, and some others, always in the same order.
pub fn SideIndex.near(self, from: Point, to: Point) -> List<Side> {
  var found = List<Side>()
  @add_near(edit found, from.mix(to, 0.5), (to - from) / 2.0)
  found
}

fn SideIndex.add_near(self, edit found: List<Side>, middle: Point, half: Point) {
  if not @box.meets(middle, half) { return }

  found.extend(@sides)
  for part in @halves { part.add_near(edit found, middle, half) }
}

// Upright boxes around an urchin's slanted spines would all overlap. `center` and `half_size` are
// measured along the axis and across it.
type TiltedBox { axis: Point, center: Point, half_size: Point }

fn TiltedBox.new(sides: [Side]) -> TiltedBox {
  longest = sides.max_by(side => side.heading().dot(side.heading())) else panic("it has sides")
  axis = longest.heading().in_steps().normalize() else point(1, 0)

  var low = along(axis, longest.middle()), high = low
  for side in sides {
    (from, to) = (along(axis, side.from.in_steps()), along(axis, side.to.in_steps()))
    (low, high) = (low.min(from).min(to), high.max(from).max(to))
  }

  // One step more than the slack covers the rounding of these floats.
  margin = point(1, 1) * F64(slack + 1)
  TiltedBox { axis, center: Bounds { low, high }.center(), half_size: (high - low) / 2.0 + margin }
}

// Along the axis or across it, whichever the sides are more spread out in, beyond their own
// lengths.
fn TiltedBox.parting_direction(self, sides: [Side]) -> Point {
  var spread = point(0, 0)
  for side in sides {
    spread += (along(@axis, side.middle()) - @center).abs()
    spread -= along(@axis, side.heading().in_steps()).abs()
  }

  if spread.x > spread.y { @axis } else { @axis.perpendicular() }
}

// Whether the box meets the segment that reaches `half` each way from `middle`.
fn TiltedBox.meets(self, middle: Point, half: Point) -> Bool {
  (offset, reach) = (along(@axis, middle) - @center, along(@axis, half))
  offset.x.abs() <= @half_size.x + reach.x.abs()
    and offset.y.abs() <= @half_size.y + reach.y.abs()
    and reach.cross(offset).abs() <= @half_size.x * reach.y.abs() + @half_size.y * reach.x.abs()
}

fn along(axis: Point, at: Point) -> Point { point(axis.dot(at), axis.cross(at)) }
