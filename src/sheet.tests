import math { pi }
import /test/helpers/samples { best_tiles, cat }
import /test/helpers/written_sheet
import /test/helpers/written_svg
import ./fit { Fit }
import ./plane { Point }
import ./scheme { Scheme }
import ./svg_path
import ./track { Track }

fn cats(schemes: [Scheme], count: Int) -> Text {
  sketch = cat()
  draw(sketch, best_tiles(sketch, schemes, count))
}

test "every edge in a written field has just one copy on each side" {
  svg = cats([each(Scheme.all)], 1)
  expect written_sheet.rows(svg).size == 1 and written_sheet.faults(svg) == []
}

test "the check of a sheet notices a copy that's missing, doubled or stretched" {
  svg = cats([:half_turn], 1)
  first = svg.lines().first_where(line => line.starts_with("<use href='#tile1'"))
    else panic("it has copies")
  expect written_sheet.faults(svg.replace(first, "")) == ["tile 1: an edge has no partner"]
  expect written_sheet.faults(svg.replace(first, first.repeat(2))) == ["tile 1: two copies overlap"]
  expect written_sheet.faults(svg.replace("(1.000000", "(1.001000"))
    == ["tile 1: a copy is stretched"]
}

test "the check of a sheet notices a wrong distance, and a wrong order" {
  sketch = cat()
  best = best_tiles(sketch, [:slide, :half_turn], 2)
  svg = draw(sketch, best)
  expect written_sheet.faults(svg) == []
  expect written_sheet.faults(draw(sketch, best.reversed())) == ["tile 2: out of order"]

  flattered = written_sheet.faults(svg.replace(best[0].percent(), "3.00%"))
  expect flattered.size == 1 and flattered[0].ends_with("away, not 3%")
}

test "a tile that's a hair from touching itself isn't rounded into doing so" {
  spiked = samples.spiked_brick(each(1, 10, 100))
  sketch = Sketch([Stroke { points: spiked.outline() }])
  fitted = Fit {
    tile: spiked,
    pose: Affine.rotation(each(0.0, 1.0, 2.0)),
    sources: spiked.outline(),
  }

  found = Candidate.measure(fitted, Track(sketch)) else panic("it isn't inside out")
  [written] = written_sheet.rows(draw(sketch, [found])) else panic("it has one tile")
  expect written.outline_fault() is none and written.field_fault() is none
}

test "each tile has a field of its own, beside the same sketch" {
  tags = written_svg.tags_of(cats([:slide, :half_turn, :third_turn], 3))
  expect tags.filter_map(tag => tag.get("id"))
    == ["panel", "window", "outline", "sketch", "tile1", "tile2", "tile3"]
  expect tags.count(tag => tag.get("href") == "#sketch") == 3
}

test "any scribble is drawn, or refused with a reason" (corners: [(i8, i8); 7], scheme: Scheme) {
  set_time_limit(120s)
  points = corners[..].map(((x, y)) => point(F64(x), F64(y)))
  sketch = Sketch([Stroke { points }, Stroke { points: copy points[2..5] }]) catch _ { return }
  best = best_tiles(sketch, [scheme])
  svg = draw(sketch, best)
  expect not svg.contains("NaN") and written_sheet.rows(svg).all(row => row.outline_fault() is none)
}

type Blocks = Int where 1 <= it <= 3

// Many of these tile exactly, which leaves the search with nothing but rounding error to go by.
test "any row of blocks is drawn" (columns: [(Blocks, Blocks); 2], scheme: Scheme) {
  set_time_limit(120s)
  var points: List<Point> = [point(0, 0)], x = 0.0
  for (width, height) in columns {
    points.extend([point(x, F64(height)), point(x + F64(width), F64(height))])
    x += F64(width)
  }

  sketch = Sketch([Stroke { points: points + [point(x, 0)] }])
  best = best_tiles(sketch, [scheme])
  svg = draw(sketch, best)
  expect svg.contains("#tile1") and written_sheet.faults(svg) == []
}

// Only the nudge keeps the two loops' signed areas from canceling. With one lap more than the track
// has marks, a search along the whole line would see what looks like a single lap.
test "a figure eight is drawn, however nearly it cancels" {
  set_time_limit(120s)
  height = each(1.0, 0.01, 0.00001)
  eight = [point(0, 0), point(1, height), point(1, 0), point(0, height)]
  var points = List.filled(each(1, track.lap + 1), copy eight[..]).join([])
  points[3].y += 2.2 * 0.1.powi(each(1..=9))
  sketch = Sketch([Stroke { points }])
  schemes = [Scheme.half_turn, :crossed_flips, :sixth_turn]
  best = best_tiles(sketch, schemes, 2)
  svg = draw(sketch, best)
  expect not best.is_empty() and not svg.contains("NaN")
  expect written_sheet.rows(svg).all(row => row.outline_fault() is none)
}

test "a fish in one line is shown by its outer edge, and its distances are from that" {
  line = svg_path.read("M55 -10 25 10 10 10 0 0 10 -10 25 -10 55 10")
  sketch = Sketch(line)
  svg = draw(sketch, best_tiles(sketch, [:half_turn], 2))
  expect written_sheet.faults(svg) == [] and written_sheet.rows(svg)[0].sketch.words().count() == 9
}

// A body with a row of legs on each side, which are longer than they're far apart.
fn centipede(legs: Size, length: F64) -> Sketch {
  top = List
    .filled_by(legs, leg => F64(leg) * 10.0)
    .flat_map(x => [point(x, 0), point(x + 2.0, -length), point(x + 4.0, 0)])
  Sketch([Stroke { points: top + top.reversed().map(at => point(at.x, 20.0 - at.y)) }])
}

test "a centipede's nearest tile comes first" {
  set_time_limit(120s)
  sketch = centipede(30, 25)
  best = best_tiles(sketch, Scheme.all, 3)
  expect written_sheet.rows(draw(sketch, best)).map(row => row.measured_percent()).is_sorted()
}

type Spikes = Int where 3 <= it <= 60
type Reach = Int where 1 <= it <= 20

test "a caption gives the distance between the whole outlines, however spiky they are" (
  spikes: Spikes,
  reach: Reach,
  scheme: Scheme,
) {
  set_time_limit(120s)
  points = List.filled_by(2 * spikes, i => {
    radius = F64(10 + i % 2 * reach)
    Affine.rotation(F64(i) * pi / F64(spikes)).apply(point(radius, 0)) * point(1.3, 1)
  })

  sketch = Sketch([Stroke { points }])
  best = best_tiles(sketch, [scheme])
  expect written_sheet.faults(draw(sketch, best)) == []
}
