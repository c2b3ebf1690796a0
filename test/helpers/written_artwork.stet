// Reads a page, a repeat or a tile back from its SVG, and looks for a broken rule in what's there.
import html { Tag }
import /src/crossing
import /src/grid { Spot, spot, whole }
import /src/plane { Affine, Bounds, Point, point }
import ./stray_details
import ./written_sheet
import ./written_svg { Placed, attribute, copies_of, line_of, numbers, points_of, tags_of }

// Lengths are in millimeters. `weights` has the widths of the outline and of the details.
pub data WrittenArtwork {
  size: Point,
  outline: Text,
  ring: List<Point>,
  details: List<List<Point>>,
  weights: Point,
  copies: List<Placed>,
}

pub fn read(svg: Str) -> WrittenArtwork {
  tags = tags_of(svg)
  size = point(millimeters(tags[0], "width"), millimeters(tags[0], "height"))
  if numbers(tags[0], "viewBox") != [0.0, 0.0, size.x, size.y] {
    panic("a unit isn't a millimeter")
  }

  paths = tags.filter(tag => tag.name == "path")
  group = tags.first_where(tag => tag.get("id") == "details") else panic("it's always there")
  WrittenArtwork {
    size,
    outline: attribute(paths[0], "d"),
    ring: points_of(attribute(paths[0], "d")),
    details: paths[1..].map(tag => line_of(attribute(tag, "d"))),
    weights: point(numbers(paths[0], "stroke-width")[0], numbers(group, "stroke-width")[0]),
    copies: copies_of(svg, "#tile"),
  }
}

fn millimeters(tag: Tag, name: Str) -> F64 {
  attribute(tag, name).strip_suffix("mm")?.to_float() else panic("it's in millimeters")
}

pub fn WrittenArtwork.is_simple(self) -> Bool {
  crossing.is_simple(written_svg.exact_points(@outline))
}

// How far the outline is from a tile of the sheet, in the sheet's pixels, if that tile is brought
// to this size and moved but not turned.
pub fn WrittenArtwork.gap_from(self, row: written_sheet.Row, size: F64) -> F64 {
  shown = points_of(row.outline)
  if shown.size != @ring.size { return F64.infinity() }

  onto_sheet = Affine.zoom(Bounds.around(shown).longer_side() / size, @ring[0], shown[0])
  var most = 0.0
  for i, at in @ring { most = max(most, (onto_sheet.apply(at) - shown[i]).length()) }
  most
}

pub fn WrittenArtwork.fills(self) -> Set<Text> { Set.of(@copies.map(placed => copy placed.fill)) }

pub fn WrittenArtwork.ring_of(self, placed: Placed) -> List<Point> {
  @ring.map(at => placed.move.apply(at))
}

// Points that should meet have to be this near. It's a hundredth of what's asked, so that the sides
// of a 1 mm tile can be told apart.
const rounding = 1e-4

pub fn WrittenArtwork.detail_fault(self) -> Text? { stray_details.fault(@details, @ring, rounding) }

// Whether a point is on the outline.
pub fn WrittenArtwork.has_on_edge(self, at: Point) -> Bool {
  stray_details.is_on_edge(at, @ring, rounding)
}

// One side of a copy, with the copy on its left.
data Side { from: Point, to: Point, fill: Str }

// If every side on the page has just one copy on each hand, the whole page is covered as many times
// as any one point is.
pub fn WrittenArtwork.page_fault(self) -> Text? {
  if not @is_simple() { return "the outline crosses itself" }

  var sides = Map<Spot, List<Side>>()
  for placed in @copies {
    (x, y) = (placed.move.x_axis, placed.move.y_axis)
    if (x.length() - 1.0).abs() + (y.length() - 1.0).abs() + x.dot(y).abs() > 1e-8 {
      return "a copy is stretched"
    }

    ring = if x.cross(y) < 0.0 { @ring_of(placed).reversed() } else { @ring_of(placed) }
    for i, from in ring {
      side = Side { from, to: ring[(i + 1) % ring.size], fill: placed.fill }
      sides.get_or_insert(cell_of(from), []).push(side)
    }
  }

  for _, in_cell in sides {
    for side in in_cell {
      if (side.to - side.from).length() < 4.0 * rounding or not @shows(side) { continue }
      if fills_along(sides, side.from, side.to).size != 1 { return "two copies overlap" }

      [beyond] = fills_along(sides, side.to, side.from) else return "an edge has no partner"
      if beyond == side.fill { return "neighbors share a color" }
    }
  }

  count = @copies.count(placed => plane.contains(@ring_of(placed), @size * 0.123_456_789))
  if count != 1 { "the page is covered {count} times" } else { none }
}

// Whatever crosses a side of a repeat has to come in again at the other, in the same color and
// facing the same way. The details are part of each copy, so they go with it.
pub fn WrittenArtwork.seam_fault(self) -> Text? {
  inside = Bounds { low: point(rounding, rounding), high: @size - point(rounding, rounding) }
  for step in [point(1, 0), point(-1, 0), point(0, 1), point(0, -1)] {
    var twins = List<Size>()
    for placed in @copies {
      move = Affine { ..placed.move, origin: placed.move.origin + step * @size }
      if not inside.meets(@ring.map(at => move.apply(at))) { continue }

      twin = @copies.find_where(
        other => @ring.all(at => is_near(other.move.apply(at), move.apply(at)))
      ) else return "an outline breaks at a seam"
      if @copies[twin].fill != placed.fill { return "a color changes at a seam" }
      twins.push(twin)
    }

    if not twins.is_sorted() { return "copies are stacked another way at a seam" }
  }

  none
}

// How many tiles' area the drawing has.
pub fn WrittenArtwork.tiles(self) -> F64 { @size.x * @size.y / plane.signed_area(@ring) }

// Clips a side to the page, one axis at a time, and says whether any of it is left.
fn WrittenArtwork.shows(self, side: Side) -> Bool {
  var first = 0.0, last = 1.0
  for axis in 0..2 {
    (from, along) = (side.from.component(axis), (side.to - side.from).component(axis))
    (a, b) = ((rounding - from) / along, (@size.component(axis) - rounding - from) / along)
    (first, last) = (max(first, min(a, b)), min(last, max(a, b)))
  }

  first <= last
}

fn cell_of(at: Point) -> Spot { spot(whole(at.x * 100.0), whole(at.y * 100.0)) }

// The color of each copy that has this side.
fn fills_along(sides: Map<Spot, List<Side>>, from: Point, to: Point) -> List<Text> {
  (low, high) =
    (cell_of(from - point(rounding, rounding)), cell_of(from + point(rounding, rounding)))
  var fills = List<Text>()
  for x in low.x..=high.x {
    for y in low.y..=high.y {
      in_cell = sides.get(spot(x, y)) else continue
      for side in in_cell {
        if is_near(side.from, from) and is_near(side.to, to) { fills.push(side.fill) }
      }
    }
  }

  fills
}

fn is_near(a: Point, b: Point) -> Bool { (a - b).length() <= rounding }
