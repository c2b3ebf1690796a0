import random
import /test/helpers/gaps
import /test/helpers/samples { best_tiles, cat }
import /test/helpers/written_artwork
import /test/helpers/written_sheet
import /test/helpers/written_svg
import ./scheme { Scheme }
import ./sheet

fn cat_tile(scheme: Scheme) -> Candidate { best_tiles(cat(), [scheme])[0] }

fn cat_at(found: Candidate, mm: F64, inks: Inks = Inks {}) -> Artwork {
  Artwork(cat(), found, Length { mm }, inks)
}

fn is_about(a: Point, b: Point) -> Bool { (a - b).length() < 1e-5 }

// The sheet rounds each coordinate to a hundredth of a pixel, and so its tile's size too.
const sheet_rounding = 0.03

test "a tile is the sheet's, at the size that was asked for, with a margin of 5 mm" {
  found = cat_tile(each(Scheme.all))
  row = written_sheet.rows(sheet.draw(cat(), [found]))[0]
  for size in [1.0, 62.5, 10_000.0] {
    cut = written_artwork.read(cat_at(found, size).tile().svg)
    bounds = Bounds.around(cut.ring)
    expect cut.is_simple() and cut.gap_from(row, size) < sheet_rounding
    expect (bounds.longer_side() - size).abs() < 1e-5
    expect is_about(bounds.low, point(5, 5)) and is_about(cut.size - bounds.high, point(5, 5))
  }
}

test "a tile is one closed, unfilled outline, and its details are apart and inside it" {
  svg = cat_at(cat_tile(:half_turn), 40, Inks { lines: palette.Color { rgb: 0xc00000 } }).tile().svg
  cut = written_artwork.read(svg)
  expect svg.contains("<path id=\"cut\" d=\"{cut.outline}\" fill=\"none\" stroke=\"#c00000\"")
  expect cut.outline.count("M") == 1 and cut.outline.ends_with("Z")
  expect not svg.contains("<text") and svg.count("#") == svg.count("#c00000")
  expect cut.details.size > 3
  expect cut.details.all(line => line.all(at => plane.contains(cut.ring, at)))
}

test "line weights are a field's, in proportion to the tile" {
  (found, size) = (cat_tile(:slide), each(1.0, 40.0, 10_000.0))
  row = written_sheet.rows(sheet.draw(cat(), [found]))[0]
  pixels_per_mm = Bounds.around(written_svg.points_of(row.outline)).longer_side() / size
  weights = written_artwork.read(cat_at(found, size).tile().svg).weights
  expect (weights * pixels_per_mm - point(1.3, 1)).length() < 1e-3
}

// Looks for a broken rule in a tile that's drawn with a kerf, by comparing it with the plain one.
fn kerf_fault(art: Artwork, mm: F64) -> Text? {
  drawn = art.tile(Kerf { mm })
  [:cut(size), ..] = drawn.report else return "its size isn't reported"
  (plain, moved) = (written_artwork.read(art.tile().svg), written_artwork.read(drawn.svg))
  if not moved.is_simple() { return "the cut crosses itself" }
  if moved.weights != plain.weights { return "the lines have other weights" }

  Bounds { low, high } = Bounds.around(moved.ring)
  if not is_about(low, point(5, 5)) or not is_about(moved.size - high, point(5, 5)) {
    return "the margin isn't 5 mm"
  }

  if not is_about(high - low, size) { return "its size is misreported" }

  // The drawing doesn't show the piece, but the details say where it is.
  (before, after) = (plain.details.join([]), moved.details.join([]))
  if before.size != after.size { return "it has other details" }

  shift = after[0] - before[0]
  for i, at in before {
    if not is_about(at + shift, after[i]) { return "a detail is out of place" }
  }

  gaps.fault(moved.ring, plain.ring.map(at => at + shift), mm)
}

test "with a kerf, the cut is half of it from the tile, which keeps its size and its details" {
  set_time_limit(120s)
  found = cat_tile(each(Scheme.all))
  for (size, kerf) in [(40.0, 0.2), (62.5, 6.35), (1.0, 10.0), (1e4, 10.0), (1e4, 0.000_001)] {
    expect kerf_fault(cat_at(found, size), kerf) is none
  }
}

const three_inks = Inks { fills: List.filled_by(3, i => palette.Color { rgb: i }) }

fn page_size(width: F64, height: F64) -> PageSize {
  PageSize { width: Length { mm: width }, height: Length { mm: height } }
}

test "a page is covered to every edge, around the tile at its center" {
  set_time_limit(120s)
  found = cat_tile(each(Scheme.all))
  row = written_sheet.rows(sheet.draw(cat(), [found]))[0]
  sizes = [
    (40.0, 148.5, 105.0),
    (1.0, 3.0, 2.0),
    (500.0, 10.0, 10.0),
    (1e4, 1e4, 1e4),
    (2e3, 1e4, 1.0),
  ]
  for (size, width, height) in sizes {
    for inks in [Inks {}, three_inks] {
      page = written_artwork.read(cat_at(found, size, inks).page(page_size(width, height)).svg)
      expect page.size == point(width, height) and page.page_fault() is none
      expect page.gap_from(row, size) < sheet_rounding

      middle = page.copies.min_by(placed => (placed.move.origin - page.size / 2.0).length())
        else panic("it has copies")
      expect is_about(middle.move.x_axis, point(1, 0)) and is_about(middle.move.y_axis, point(0, 1))
      expect is_about(plane.centroid(page.ring_of(middle)), page.size / 2.0)
    }
  }
}

test "each copy on a page has the color that it has in the sheet's field" {
  (found, inks) = (cat_tile(each(Scheme.all)), each(Inks {}, three_inks))
  svg = sheet.draw(cat(), [found], inks)
  shown = written_svg.points_of(written_sheet.rows(svg)[0].outline)
  in_field = written_svg.copies_of(svg, "#tile1")

  // At this size, a millimeter is one of the sheet's pixels.
  page = written_artwork.read(
    cat_at(found, Bounds.around(shown).longer_side(), inks).page(page_size(300, 200)).svg
  )
  center = plane.centroid(shown)
  for placed in page.copies {
    at = placed.move.origin - page.size / 2.0 + center
    twin =
      in_field.min_by(other => (other.move.apply(center) - at).length()) else panic("it has copies")
    expect (twin.move.apply(center) - at).length() < 0.1 and twin.fill == placed.fill
  }
}

test "the check of a page notices a copy that's missing, doubled or in its neighbor's color" {
  svg = cat_at(cat_tile(:half_turn), 40, three_inks).page(page_size(60, 60)).svg
  first = svg.lines().first_where(line => line.starts_with("<use")) else panic("it has copies")
  expect written_artwork.read(svg.replace(first, "")).page_fault() == "an edge has no partner"
  expect written_artwork.read(svg.replace(first, first.repeat(2))).page_fault()
    == "two copies overlap"
  expect written_artwork.read(svg.replace("#000001", "#000000")).page_fault()
    == "neighbors share a color"
}

test "a repeat is a whole number of tiles, and shows no seam" {
  set_time_limit(120s)
  found = cat_tile(each(Scheme.all))
  for (size, inks) in [(40.0, Inks {}), (1.0, three_inks), (10_000.0, three_inks)] {
    repeat = cat_at(found, size, inks).repeat()
    [:repeat(count, reported)] = repeat.report else panic("its tiles and size are reported")
    written = written_artwork.read(repeat.svg)
    expect written.page_fault() is none and written.seam_fault() is none
    expect is_about(written.size, reported)
    expect count <= 200 and (written.tiles() - F64(count)).abs() < 1e-3
  }
}

test "the check of a repeat notices a seam in its outlines, or in its colors" {
  found = cat_tile(:sixth_turn)
  expect written_artwork.read(cat_at(found, 40).page(page_size(100, 100)).svg).seam_fault()
    == "an outline breaks at a seam"

  var written = written_artwork.read(cat_at(found, 40).repeat().svg)
  for i in 0..written.copies.size { written.copies[i].fill = "{i}" }
  expect written.seam_fault() == "a color changes at a seam"
}

test "a repeat has the tile and its details, turned and slanted no more than they may be" {
  scheme = each(Scheme.all)
  art = cat_at(cat_tile(scheme), 62.5)
  (cut, repeat) = (written_artwork.read(art.tile().svg), written_artwork.read(art.repeat().svg))

  // Three points are enough to find the map from one to the other.
  pose = through(repeat.ring).after(through(cut.ring).inverse())
  (before, after) = (cut.ring + cut.details.join([]), repeat.ring + repeat.details.join([]))
  expect before.size == after.size and repeat.weights == cut.weights
  for i, at in before { expect is_about(pose.apply(at), after[i]) }

  // Any such map is a turn and a scale, plus a part that bends. A slant's is its tangent.
  (x, y) = (pose.x_axis, pose.y_axis)
  turn = (x.y - y.x).atan2(x.x + y.y).to_degrees()
  slant = point(x.x - y.y, x.y + y.x).length().atan().to_degrees()
  expect (pose.determinant() - 1.0).abs() < 1e-6 and turn.abs() <= 45.0
  expect slant <= if scheme is :slide | :half_turn { 1.0 } else { 1e-4 }
}

fn through(ring: [Point]) -> Affine {
  (a, b, c) = (ring[0], ring[ring.size / 3], ring[2 * ring.size / 3])
  Affine { x_axis: b - a, y_axis: c - a, origin: a }
}

test "a parallelogram at any angle is squared with a turn of 45 degrees at most" {
  lean = each(-0.017, 0.0, 0.017)
  for tenths in 0..3600 {
    turn = Affine.rotation((F64(tenths) / 10.0).to_radians())
    (first, second) = (turn.apply(point(3, 0)), turn.apply(point(lean, 1) * 2.0))
    pose = squaring(first, second)
    (a, b) = (pose.apply(first), pose.apply(second))
    expect is_about(point(a.x * a.y, b.x * b.y), point(0, 0)) and (a.cross(b) - 6.0).abs() < 1e-9

    (x, y) = (pose.x_axis, pose.y_axis)
    expect (x.y - y.x).atan2(x.x + y.y).to_degrees().abs() < 45.000_001
  }
}

// Corners on so small a grid often make a shape that tiles exactly, and lines up with the page.
type Peg = Int where 0 <= it <= 6

test "any scribble's page and repeat are whole" (
  corners: [(Peg, Peg); 6],
  scheme: Scheme,
  has_three: Bool,
) {
  set_time_limit(120s)
  sketch = Sketch([Stroke { points: corners[..].map(((x, y)) => point(F64(x), F64(y))) }]) catch _ {
    return
  }

  for found in best_tiles(sketch, [scheme]) {
    art = Artwork(sketch, found, Length { mm: 60 }, if has_three { three_inks } else { Inks {} })
    expect written_artwork.read(art.page(page_size(60, 40)).svg).page_fault() is none

    repeat = written_artwork.read(art.repeat().svg)
    expect repeat.page_fault() is none and repeat.seam_fault() is none
  }
}

// A body 100 wide on a row of legs, with gaps from a hair's width up to a leg's.
fn comb(edit rng: random.Rng) -> Stroke {
  legs = 2 + rng.below(4)
  var points: List<Point> = [point(100, 0), point(0, 0), point(0, 80)]
  for leg in 1..legs {
    (x, gap) = (100.0 * F64(leg) / F64(legs), 10.0 / 10.0.pow(3.0 * rng.float()))
    top = 30.0 + 45.0 * rng.float()
    points.extend([point(x, 80), point(x, top), point(x + gap, top), point(x + gap, 80)])
  }

  Stroke { points: points + [point(100, 80)] }
}

fn anywhere(edit rng: random.Rng) -> Point {
  x = 120.0 * rng.float() - 10.0
  point(x, 100.0 * rng.float() - 10.0)
}

// A line, a loop or an eye.
fn doodle(edit rng: random.Rng) -> Stroke {
  (start, reach) = (anywhere(edit rng), if rng.below(2) == 0 { 0.06 } else { 0.7 })
  points = List.filled_by(2 + rng.below(2), _ => start.mix(anywhere(edit rng), reach))
  Stroke { points, is_closed: rng.below(2) == 0 }
}

test "no part of any detail is outside its tile, in any drawing" (scheme: Scheme, seed: u32) {
  set_time_limit(120s)
  var rng = random.new(seed)
  sketch = Sketch([comb(edit rng)] + List.filled_by(60, _ => doodle(edit rng)))
  for found in best_tiles(sketch, [scheme]) {
    art = Artwork(sketch, found, Length { mm: 10_000 }, Inks {})
    for svg in [art.tile().svg, art.page(page_size(10, 10)).svg, art.repeat().svg] {
      written = written_artwork.read(svg)
      expect written.details.size > 10 and written.detail_fault() is none
    }

    row = written_sheet.rows(sheet.draw(sketch, [found]))[0]
    expect row.details.size == written_artwork.read(art.tile().svg).details.size
      and row.detail_fault() is none
  }
}

// A flower as large as a comb. A tile's points are too few to follow it into every nook.
fn flower(edit rng: random.Rng) -> Stroke {
  (petals, depth) = (F64(2 + rng.below(6)), 15.0 * rng.float())
  points = List.filled_by(300, i => {
    angle = F64(i) * pi / 150.0
    radius = 30.0 + depth * (petals * angle / 2.0).sin().abs()
    point(50, 40) + Affine.rotation(angle).apply(point(radius, 0))
  })

  Stroke { points }
}

// A point on an outline, or else anything from a hair to a fair way outside it.
fn not_inside(outline: [Point], edit rng: random.Rng) -> Point {
  side = 1 + rng.below(outline.size - 1)
  on_it = outline[side - 1].mix(outline[side], rng.float())
  off = on_it.mix(anywhere(edit rng), 0.3 * 0.001.pow(rng.float()))
  if plane.contains(outline, off) { on_it } else { off }
}

test "a detail that's drawn to the outline or past it ends on the tile's edge" (
  scheme: Scheme,
  has_legs: Bool,
  seed: u32,
) {
  set_time_limit(120s)
  var rng = random.new(seed)
  outline = if has_legs { comb(edit rng) } else { flower(edit rng) }
  for found in best_tiles(Sketch([outline]), [scheme]) {
    for _ in 0..20 {
      (start, end) = (not_inside(outline.points, edit rng), not_inside(outline.points, edit rng))
      middle = point(50, 22).mix(anywhere(edit rng), 0.05)
      stripe = Stroke { points: [start, middle, end] }
      hoop = Stroke { points: [middle, point(45, -10), point(55, -10)], is_closed: true }
      for (stroke, free_ends) in [(stripe, 0), (hoop, 0), (Stroke { points: [middle, end] }, 1)] {
        art = Artwork(Sketch([outline, stroke]), found, Length { mm: 10_000 }, Inks {})
        written = written_artwork.read(art.tile().svg)
        ends = written.details.flat_map(line => [line[0], line[line.size - 1]])
        expect ends.count(at => not written.has_on_edge(at)) <= free_ends
        expect not ends.is_empty() and written.detail_fault() is none
      }
    }
  }
}

test length {
  210.0    => "210"
  10_000.0 => "10000"
  62.125   => "62.125"
}
