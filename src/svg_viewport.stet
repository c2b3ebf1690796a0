// Places an <svg> that's inside another.
import html { Tag }
import ./plane { Affine, Bounds, Point, point }
import ./svg_numbers

// `size` is in the element's own units, and is what the percentages inside it are shares of.
pub data Viewport { onto_outer: Affine = Affine {}, size: Point }

// The page's place and scale don't matter. If it gives no size, it has a browser's default.
pub fn Viewport.of_page(tag: Tag) -> Viewport {
  if view_box(tag) is some(box) { return Viewport { size: box.high - box.low } }

  width = svg_numbers.pixels(tag.get("width") else "") else 300.0
  Viewport { size: point(width, svg_numbers.pixels(tag.get("height") else "") else 150.0) }
}

pub fn Viewport.inside(self, tag: Tag) -> Viewport {
  corner = point(length(tag, "x", @size.x) else 0.0, length(tag, "y", @size.y) else 0.0)
  size =
    point(length(tag, "width", @size.x) else @size.x, length(tag, "height", @size.y) else @size.y)
  box = view_box(tag) else return Viewport { onto_outer: Affine { origin: corner }, size }

  own_size = box.high - box.low
  stretch = size / own_size
  fit = tag.get("preserveaspectratio") else ""
  even = if fit.contains("slice") { max(stretch.x, stretch.y) } else { min(stretch.x, stretch.y) }
  scale = if fit.contains("none") { stretch } else { point(even, even) }
  slack = (size - own_size * scale) * point(alignment(fit, "x"), alignment(fit, "Y"))
  Viewport {
    onto_outer: Affine { ..Affine.scaling(scale), origin: corner + slack - box.low * scale },
    size: own_size,
  }
}

// How much of the room to spare comes before the sketch.
fn alignment(fit: Str, axis: Str) -> F64 {
  if fit.contains("{axis}Min") { 0.0 } else if fit.contains("{axis}Max") { 1.0 } else { 0.5 }
}

// A browser ignores one that it can't read, too.
fn view_box(tag: Tag) -> Bounds? {
  numbers = svg_numbers.read_all(try tag.get("viewbox")) catch _ { return none }
  [x, y, width, height] = numbers else return none
  if width <= 0.0 or height <= 0.0 { return none }
  Bounds { low: point(x, y), high: point(x + width, y + height) }
}

fn length(tag: Tag, name: Str, whole: F64) -> F64? {
  text = (try tag.get(name)).trim()
  if text == "auto" { return none }
  if text.strip_suffix("%")?.to_float() is some(percent) { return whole * percent / 100.0 }
  svg_numbers.pixels(text) else fail svg_numbers.expected("a number for {name}", text)
}
