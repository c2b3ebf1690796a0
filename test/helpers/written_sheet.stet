// Reads a sheet back from its SVG, and looks for a broken rule in what's written there.
import /src/crossing
import /src/grid
import /src/plane { Affine, Bounds, Point, point }
import /src/tile
import ./gaps { squared_gap }
import ./stray_details
import ./written_svg { attribute, exact_points, line_of, matrix_of, numbers, points_of, tags_of }

// One tile's part of the sheet. `outline` is the field's path, and `edges` are the small panel's,
// which `onto_sketch` lays over the sketch. `percent` is the distance in the caption.
pub data Row {
  window: Bounds,
  sketch: Text,
  percent: F64,
  onto_sketch: Affine = Affine {},
  outline: Text = "",
  edges: List<Text> = [],
  details: List<List<Point>> = [],
  copies: List<Affine> = [],
}

pub fn rows(svg: Str) -> List<Row> {
  tags = tags_of(svg)
  frame = tags[(tags.find_where(tag => tag.get("id") == "window") else panic("it's defined")) + 1]
  size = point(numbers(frame, "width")[0], numbers(frame, "height")[0])

  sketch = tags.first_where(tag => tag.get("id") == "outline") else panic("it's defined")
  captions = svg.split_text("% from the sketch").list()

  var found = List<Row>()
  for index, tag in tags {
    if attribute(tag, "transform").starts_with("translate(32 ") {
      found.push(Row {
        window: Bounds { low: point(0, 0), high: size },
        sketch: attribute(sketch, "d"),
        percent: captions[found.size].cut_last(' ').1?.to_float() else panic("it's a number"),
      })
    }

    if found.is_empty() { continue }

    name = "tile{found.size}"
    edit row = found[found.size - 1]
    if attribute(tag, "id") == name { row.outline = attribute(tags[index + 1], "d") }
    if tag.name == "path" and tag.get("stroke") is not none { row.edges.push(attribute(tag, "d")) }
    if tag.name == "path" and tag.get("fill") is not none and not row.outline.is_empty() {
      row.details.push(line_of(attribute(tag, "d")))
    }

    if attribute(tag, "transform").contains("scale(") {
      [x, y, scale] = numbers(tag, "transform") else panic("it's a slide and a scale")
      row.onto_sketch = Affine { ..Affine.scaling(point(scale, scale)), origin: point(x, y) }
    }

    if attribute(tag, "href") == "#{name}" { row.copies.push(matrix_of(tag)) }
  }

  found
}

// Says what's wrong with each row that breaks a rule.
pub fn faults(svg: Str) -> List<Text> {
  var found = List<Text>(), above = 0.0
  for index, row in rows(svg) {
    if row.percent < replace(edit above, row.percent) {
      found.push("tile {index + 1}: out of order")
    }

    first =
      row.outline_fault() else row.field_fault() else row.distance_fault() else row.detail_fault()
    if first is some(fault) { found.push("tile {index + 1}: {fault}") }
  }

  found
}

pub fn Row.outline_fault(self) -> Text? {
  ring = exact_points(@outline)
  if not crossing.is_simple(ring) { return "the outline crosses itself" }
  if tile.join(@edges.map(edge => exact_points(edge))) != ring {
    return "the panel has another outline"
  }

  none
}

// How far rounding can leave a point from its partner, in pixels.
const rounding = 0.02

// If every edge in the window has just one copy on each side, the whole window is covered as many
// times as any one point is.
pub fn Row.field_fault(self) -> Text? {
  edges = @edges.map(edge => points_of(edge))
  var placed = List<List<Point>>()
  for move in @copies {
    (x, y) = (move.x_axis, move.y_axis)
    if (x.length() - 1.0).abs() + (y.length() - 1.0).abs() + x.dot(y).abs() > 1e-5 {
      return "a copy is stretched"
    }

    for edge in edges {
      points = edge.map(at => move.apply(at))
      placed.push(if x.cross(y) < 0.0 { points.reversed() } else { points })
    }
  }

  for edge in placed {
    // An edge that's lost in the rounding has no direction.
    if Bounds.around(edge).longer_side() < 4.0 * rounding or not @shows(edge) { continue }

    back = edge.reversed()
    if placed.count(other => coincide(other, edge)) != 1 { return "two copies overlap" }
    if placed.count(other => coincide(other, back)) != 1 { return "an edge has no partner" }
  }

  ring = points_of(@outline)
  probe = @window.high * 0.123_456_789
  count = @copies.count(move => plane.contains(ring.map(at => move.apply(at)), probe))
  if count != 1 { "the field is covered {count} times" } else { none }
}

pub fn Row.detail_fault(self) -> Text? {
  stray_details.fault(@details, points_of(@outline), rounding)
}

fn Row.shows(self, edge: [Point]) -> Bool {
  inside = Bounds {
    low: @window.low + point(rounding, rounding),
    high: @window.high - point(rounding, rounding),
  }

  for i in 1..edge.size {
    if Bounds.around(edge[i - 1..i + 1]).overlaps(inside) { return true }
  }

  false
}

fn coincide(a: [Point], b: [Point]) -> Bool {
  if a.size != b.size { return false }
  for i, at in a {
    if (at - b[i]).length_squared() > rounding * rounding { return false }
  }

  true
}

// The caption and the two outlines are all rounded, which can part them by this many points of a
// percent.
const caption_rounding = 0.02

// The sketch and the tile, as the small panel shows them.
fn Row.outlines(self) -> (List<Point>, List<Point>) {
  (points_of(@sketch), points_of(@outline).map(at => @onto_sketch.apply(at)))
}

// Measures the distance as NOTES.md words it.
pub fn Row.measured_percent(self) -> F64 {
  (drawn, shown) = @outlines()
  mean = (mean_squared_gap(drawn, shown) + mean_squared_gap(shown, drawn)) / 2.0
  100.0 * (mean / plane.signed_area(drawn)).sqrt()
}

fn Row.distance_fault(self) -> Text? {
  (drawn, shown) = @outlines()
  area = plane.signed_area(drawn)
  if (plane.signed_area(shown) / area - 1.0).abs() > 1e-3 { return "its area isn't the sketch's" }
  if (plane.centroid(shown) - plane.centroid(drawn)).length() > 0.05 { return "it's off center" }

  measured = @measured_percent()
  if (measured - @percent).abs() > caption_rounding {
    "it's {measured}% away, not {@percent}%"
  } else {
    none
  }
}

// Walks around one ring in steps of half a pixel or less.
fn mean_squared_gap(from: [Point], to: [Point]) -> F64 {
  var total = 0.0, walked = 0.0
  for i, start in from {
    side = from[(i + 1) % from.size] - start
    steps = grid.whole((side.length() * 2.0).ceil())
    for step in 0..steps {
      total += squared_gap(start + side * ((F64(step) + 0.5) / F64(steps)), to) * side.length()
        / F64(steps)
    }

    walked += side.length()
  }

  total / walked
}
