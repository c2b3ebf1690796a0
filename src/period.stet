// Finds a rectangle that a tile's colored pattern repeats in.
import math { pi }
import ./covering { TileCopy }
import ./grid { Grid, Spot }
import ./palette { Palette }
import ./scheme { Frame, Scheme }

const most_tiles = 200

// Two slides that each lay the pattern on itself, colors and all. They're the sides of a
// parallelogram that has the area of `tiles` tiles.
pub data Period { first: Spot, second: Spot, tiles: Size }

// Of the periods that are near enough to a rectangle, the one with the fewest tiles.
//
// There always is one. A pattern with flips, or with turns by less than a half, has an exact
// rectangle of at most 36 tiles. Any other's smallest period has at most 6, so there's room for 33
// of those, and fractions with denominators up to 33 come within a degree of any lean.
pub fn rectangle(frame: Frame, colors: Palette) -> Period {
  claim result.tiles <= 200 and result.suits(frame.scheme)

  grid = frame.scheme.grid
  least = smallest(frame, colors)
  for count in 1..=most_tiles / least.tiles {
    fitting = least.multiples(count, grid).filter(period => period.suits(frame.scheme))
    if fitting.min_by(period => (period.slant(grid), period.squared_diagonal(grid))) is some(best) {
      return best
    }
  }

  panic("every pattern has a rectangle of at most 200 tiles")
}

// Gathers a patch with one copy of each kind. That patch covers the page by sliding, and the slides
// to any two of its neighbors that aren't in line are a smallest period.
fn smallest(frame: Frame, colors: Palette) -> Period {
  var patch: List<TileCopy> = [TileCopy {}], slides = List<Spot>(), done = 0
  while done < patch.size {
    // That there are only so many kinds is tested.
    decreases Int.max_value() - done

    for edge in 0..frame.moves.size {
      next = patch[done].neighbor(frame, edge)
      if patch.find_where(known => colors.is_same_kind(known, next)) is some(twin) {
        slides.push(next.placement.origin.minus(patch[twin].placement.origin))
      } else {
        patch.push(next)
      }
    }

    done += 1
  }

  first =
    slides.first_where(slide => slide != Spot { x: 0, y: 0 }) else panic("a patch has neighbors")
  second = slides.first_where(slide => slide.cross(first) != 0) else panic("they surround it")
  Period { first, second, tiles: patch.size }
}

// Every period that's `count` times as large, each with its shortest sides.
fn Period.multiples(self, count: Size, grid: Grid) -> List<Period> {
  claim every period in result { period.tiles == @tiles * count }

  var periods = List<Period>()
  for columns in 1..=count {
    if count % columns != 0 { continue }
    for shift in 0..columns {
      second = @second.times(count / columns).plus(@first.times(shift))
      periods.push(
        Period { first: @first.times(columns), second, tiles: @tiles * count }.shortened(grid)
      )
    }
  }

  periods
}

// Takes one side from the other while that shortens it, which also leaves them as near to a right
// angle as they can be. This is Lagrange's reduction.
fn Period.shortened(self, grid: Grid) -> Period {
  var first = @first, second = @second
  loop {
    decreases grid.twice_dot(first, first)

    square = grid.twice_dot(first, first)
    shorter =
      second.minus(first.times((2 * grid.twice_dot(first, second) + square).floor_div(2 * square)))
    if grid.twice_dot(shorter, shorter) >= square {
      return Period { first, second: shorter, tiles: @tiles }
    }

    (first, second) = (shorter, first)
  }
}

// The limit is a degree in radians, which is a hair under its tangent.
fn Period.suits(self, scheme: Scheme) -> Bool {
  if scheme is :slide | :half_turn {
    @slant(scheme.grid) <= pi / 180.0
  } else {
    scheme.grid.twice_dot(@first, @second) == 0
  }
}

// The tangent of the angle by which the sides miss a right angle.
fn Period.slant(self, grid: Grid) -> F64 {
  (F64(grid.twice_dot(@first, @second)) / (2.0 * grid.y_axis_y * F64(@first.cross(@second)))).abs()
}

// Of rectangles with one area, the squarest has the shortest diagonal.
fn Period.squared_diagonal(self, grid: Grid) -> F64 {
  grid.to_plane(@first).length_squared() + grid.to_plane(@second).length_squared()
}
