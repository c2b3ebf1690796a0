// Walks once around the outside of a tangle of sides, by taking the sharpest right turn wherever
// there's one. Every choice is made in exact arithmetic, so it can't slip inside.
import ./grid { Spot, spot }
import ./plane { Point }
import ./sides { Side, SideIndex }

// A share of the way along a side.
data Share { part: Int, whole: Int } where whole > 0

const all_the_way = Share { part: 1, whole: 1 }

fn Share.is_before(self, other: Share) -> Bool {
  i128(@part) * other.whole < i128(other.part) * @whole
}

fn Share.float(self) -> F64 { F64(@part) / F64(@whole) }

// The walk joins `side` at `start`, and follows it as far as the next leg.
pub type Leg { pub readonly side: Side, start: Share }

pub fn Leg.first_point(self) -> Point { @point_at(@start.float()) }

// Returns none for a leg that starts partway along its side.
pub fn Leg.first_corner(self) -> Spot? {
  if @start.part == 0 { @side.from } else { none }
}

fn Leg.point_at(self, share: F64) -> Point {
  @side.from.in_steps() + @side.heading().in_steps() * share
}

// The sides have to be all in one piece, and each has to have a length. The walk keeps them on its
// left, so it goes both ways along one that has the outside on each hand.
pub fn around(tangle: [Side]) -> List<Leg> {
  require tangle.size > 0

  index = SideIndex(tangle)

  // No side goes through this point without ending there, so the walk can't pass it by.
  lowest = tangle.flat_map(side => [side.from, side.to]).min_by(at => (at.x, at.y))
    else panic("a side has ends")
  from_outside = Side { from: lowest.minus(spot(1, 0)), to: lowest }
  first = Leg { side: from_outside, start: Share { part: 0, whole: 1 } }.next(index)

  // Each side is joined at most once in each direction for each side that meets it.
  var legs: List<Leg> = [first]
  for _ in 0..4 * tangle.size * tangle.size {
    next = legs[legs.size - 1].next(index)
    if next == first { return legs }
    legs.push(next)
  }

  panic("a walk around the outside comes back to where it began")
}

// A way to leave a leg, at this share of the leg's side.
type Exit { at: Share, onto: Leg }

// A long side may be crossed thousands of times, so the walk looks only so many steps ahead at
// first. The last of these is longer than any side.
const reaches = [sides.extent >> 12, sides.extent >> 6, sides.extent * 2]

fn Leg.next(self, index: SideIndex) -> Leg {
  for reach in reaches {
    horizon = min(@start.float() + F64(reach) / @side.heading().in_steps().length(), 1.0)
    var best: Exit? = none
    for other in index.near(@first_point(), @point_at(horizon)) {
      for way in [other, other.reversed()] {
        exit = @exit_onto(way) else continue
        if best is not some(rival) or @prefers(exit, rival) { best = exit }
      }
    }

    if best is some(exit) and exit.at.float() <= horizon { return exit.onto }
  }

  panic("a leg can always turn back at its end")
}

// At its end a leg may go on in any direction. Before that, only a right turn leads outward.
fn Leg.exit_onto(self, way: Side) -> Exit? {
  heading = way.heading()
  if way.leftness(@side.to) == 0 {
    start = Share { part: heading.dot(@side.to.minus(way.from)), whole: heading.dot(heading) }
    if not (0 <= start.part < start.whole) { return none }
    return Exit { at: all_the_way, onto: Leg { side: way, start } }
  }

  (before, after) = (@side.leftness(way.from), @side.leftness(way.to))
  if before < 0 or after >= 0 { return none }

  whole = before - after
  at = Share { part: -way.leftness(@side.from), whole }
  if not (@start.is_before(at) and at.is_before(all_the_way)) { return none }
  Exit { at, onto: Leg { side: way, start: Share { part: before, whole } } }
}

// The nearer exit wins, and then the one that's farther to the right. Turning back comes last.
fn Leg.prefers(self, a: Exit, b: Exit) -> Bool {
  if a.at.is_before(b.at) { return true }
  if b.at.is_before(a.at) { return false }

  (first, second) = (a.onto.side.heading(), b.onto.side.heading())
  if @is_left_or_back(first) != @is_left_or_back(second) { return @is_left_or_back(second) }
  first.cross(second) > 0
}

fn Leg.is_left_or_back(self, heading: Spot) -> Bool {
  turn = @side.heading().cross(heading)
  turn > 0 or (turn == 0 and @side.heading().dot(heading) < 0)
}
