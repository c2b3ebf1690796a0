import /test/picture
import /test/prints
import ./scheme { Scheme }
import ./search
import ./svg_drawing
import ./track { Track }

const cat: Str = embed "../examples/cat.svg"

fn cat_sketch() -> Sketch { Sketch(svg_drawing.read(cat)) }

fn cat_tile(scheme: Scheme) -> Candidate {
  candidate.rank(search.candidates(Track(cat_sketch()), [scheme], :quick), 1)[0]
}

fn cat_at(found: Candidate, mm: F64, inks: Inks = Inks {}) -> Artwork {
  Artwork(cat_sketch(), found, Length { mm }, inks)
}

fn is_about(a: Point, b: Point) -> Bool { (a - b).length() < 1e-5 }

// The sheet rounds each coordinate to a hundredth of a pixel, and so its tile's size too.
const sheet_rounding = 0.03

test "a tile is the sheet's, at the size that was asked for, with a margin of 5 mm" {
  found = cat_tile(each(Scheme.all))
  row = picture.rows(sheet.draw(cat_sketch(), [found]))[0]
  for size in [1.0, 62.5, 10_000.0] {
    cut = prints.read(cat_at(found, size).tile())
    bounds = Bounds.around(cut.ring)
    expect cut.is_simple() and cut.gap_from(row, size) < sheet_rounding
    expect (bounds.longer_side() - size).abs() < 1e-5
    expect is_about(bounds.low, point(5, 5)) and is_about(cut.size - bounds.high, point(5, 5))
  }
}

test "a tile is one closed, unfilled outline, and its details are apart and inside it" {
  svg = cat_at(cat_tile(:half_turn), 40, Inks { lines: palette.Color { rgb: 0xc00000 } }).tile()
  cut = prints.read(svg)
  expect svg.contains("<path id=\"cut\" d=\"{cut.outline}\" fill=\"none\" stroke=\"#c00000\"")
  expect cut.outline.count("M") == 1 and cut.outline.ends_with("Z")
  expect not svg.contains("<text") and svg.count("#") == svg.count("#c00000")
  expect cut.details.size > 3
  expect cut.details.all(line => line.all(at => plane.contains(cut.ring, at)))
}

test "line weights are a field's, in proportion to the tile" {
  (found, size) = (cat_tile(:slide), each(1.0, 40.0, 10_000.0))
  row = picture.rows(sheet.draw(cat_sketch(), [found]))[0]
  pixels_per_mm = Bounds.around(picture.points_of(row.outline)).longer_side() / size
  weights = prints.read(cat_at(found, size).tile()).weights
  expect (weights * pixels_per_mm - point(1.3, 1)).length() < 1e-3
}

test length {
  210.0    => "210"
  10_000.0 => "10000"
  62.125   => "62.125"
}
