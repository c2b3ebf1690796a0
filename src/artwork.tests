import /test/picture
import /test/prints
import ./scheme { Scheme }
import ./search
import ./svg_drawing
import ./track { Track }

const cat: Str = embed "../examples/cat.svg"

fn cat_sketch() -> Sketch { Sketch(svg_drawing.read(cat)) }

fn cat_tile(scheme: Scheme) -> Candidate {
  candidate.rank(search.candidates(Track(cat_sketch()), [scheme], :quick), 1)[0]
}

fn cat_at(found: Candidate, mm: F64, inks: Inks = Inks {}) -> Artwork {
  Artwork(cat_sketch(), found, Length { mm }, inks)
}

fn is_about(a: Point, b: Point) -> Bool { (a - b).length() < 1e-5 }

// The sheet rounds each coordinate to a hundredth of a pixel, and so its tile's size too.
const sheet_rounding = 0.03

test "a tile is the sheet's, at the size that was asked for, with a margin of 5 mm" {
  found = cat_tile(each(Scheme.all))
  row = picture.rows(sheet.draw(cat_sketch(), [found]))[0]
  for size in [1.0, 62.5, 10_000.0] {
    cut = prints.read(cat_at(found, size).tile())
    bounds = Bounds.around(cut.ring)
    expect cut.is_simple() and cut.gap_from(row, size) < sheet_rounding
    expect (bounds.longer_side() - size).abs() < 1e-5
    expect is_about(bounds.low, point(5, 5)) and is_about(cut.size - bounds.high, point(5, 5))
  }
}

test "a tile is one closed, unfilled outline, and its details are apart and inside it" {
  svg = cat_at(cat_tile(:half_turn), 40, Inks { lines: palette.Color { rgb: 0xc00000 } }).tile()
  cut = prints.read(svg)
  expect svg.contains("<path id=\"cut\" d=\"{cut.outline}\" fill=\"none\" stroke=\"#c00000\"")
  expect cut.outline.count("M") == 1 and cut.outline.ends_with("Z")
  expect not svg.contains("<text") and svg.count("#") == svg.count("#c00000")
  expect cut.details.size > 3
  expect cut.details.all(line => line.all(at => plane.contains(cut.ring, at)))
}

test "line weights are a field's, in proportion to the tile" {
  (found, size) = (cat_tile(:slide), each(1.0, 40.0, 10_000.0))
  row = picture.rows(sheet.draw(cat_sketch(), [found]))[0]
  pixels_per_mm = Bounds.around(picture.points_of(row.outline)).longer_side() / size
  weights = prints.read(cat_at(found, size).tile()).weights
  expect (weights * pixels_per_mm - point(1.3, 1)).length() < 1e-3
}

const three_inks = Inks { fills: List.filled_by(3, i => palette.Color { rgb: i }) }

fn page_size(width: F64, height: F64) -> PageSize {
  PageSize { width: Length { mm: width }, height: Length { mm: height } }
}

test "a page is covered to every edge, around the tile at its center" {
  set_time_limit(120s)
  found = cat_tile(each(Scheme.all))
  row = picture.rows(sheet.draw(cat_sketch(), [found]))[0]
  sizes = [
    (40.0, 148.5, 105.0),
    (1.0, 3.0, 2.0),
    (500.0, 10.0, 10.0),
    (1e4, 1e4, 1e4),
    (2e3, 1e4, 1.0),
  ]
  for (size, width, height) in sizes {
    for inks in [Inks {}, three_inks] {
      page = prints.read(cat_at(found, size, inks).page(page_size(width, height)))
      expect page.size == point(width, height) and page.page_fault() is none
      expect page.gap_from(row, size) < sheet_rounding

      middle = page.copies[0]
      expect is_about(middle.move.x_axis, point(1, 0)) and is_about(middle.move.y_axis, point(0, 1))
      expect is_about(plane.centroid(page.ring_of(middle)), page.size / 2.0)
    }
  }
}

test "each copy on a page has the color that it has in the sheet's field" {
  (found, inks) = (cat_tile(each(Scheme.all)), each(Inks {}, three_inks))
  svg = sheet.draw(cat_sketch(), [found], inks)
  shown = picture.points_of(picture.rows(svg)[0].outline)
  in_field = prints.copies_of(svg, "#tile1")

  // At this size, a millimeter is one of the sheet's pixels.
  page =
    prints.read(cat_at(found, Bounds.around(shown).longer_side(), inks).page(page_size(300, 200)))
  center = plane.centroid(shown)
  for placed in page.copies {
    at = placed.move.origin - page.size / 2.0 + center
    twin =
      in_field.min_by(other => (other.move.apply(center) - at).length()) else panic("it has copies")
    expect (twin.move.apply(center) - at).length() < 0.1 and twin.fill == placed.fill
  }
}

test "the check of a page notices a copy that's missing, doubled or in its neighbor's color" {
  svg = cat_at(cat_tile(:half_turn), 40, three_inks).page(page_size(60, 60))
  first = svg.lines().first_where(line => line.starts_with("<use")) else panic("it has copies")
  expect prints.read(svg.replace(first, "")).page_fault() == "an edge has no partner"
  expect prints.read(svg.replace(first, first.repeat(2))).page_fault() == "two copies overlap"
  expect prints.read(svg.replace("#000001", "#000000")).page_fault() == "neighbors share a color"
}

test length {
  210.0    => "210"
  10_000.0 => "10000"
  62.125   => "62.125"
}
