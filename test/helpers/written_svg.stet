// Reads tags, paths and copies back from any SVG file that the program writes.
import html { Tag }
import /src/grid { Spot, spot }
import /src/plane { Affine, Point, point }
import /src/svg_numbers
import /src/svg_path

pub fn tags_of(svg: Str) -> List<Tag> {
  html.tokens(svg).filter_map(token => if token is :start(tag) { tag } else { none })
}

pub fn attribute(tag: Tag, name: Str) -> Str { tag.get(name) else "" }

// An attribute's numbers, without the transforms' names.
pub fn numbers(tag: Tag, name: Str) -> List<F64> {
  var text: Text = attribute(tag, name)
  for word in ["matrix(", "translate(", "scale(", ")"] { text = text.replace(word, " ") }
  svg_numbers.read_all(text) catch _ { panic("they're numbers") }
}

pub fn points_of(path: Str) -> List<Point> {
  strokes = svg_path.read(path) catch _ { panic("it's a path") }
  copy strokes[0].points
}

// A detail's points. One that's closed comes back to its first.
pub fn line_of(path: Str) -> List<Point> {
  points = points_of(path)
  if path.ends_with("Z") { points + points[..1] } else { points }
}

// A path's points in units of 1e-14, read without a float.
pub fn exact_points(path: Str) -> List<Spot> {
  path.trim_prefix("M").trim_suffix("Z").words().map(pair => {
    (x, some(y)) = pair.cut(',') else panic("a point has two numbers")
    spot(exact_number(x), exact_number(y))
  })
}

fn exact_number(text: Str) -> Int {
  (whole, fraction) = text.cut('.')
  "{whole}{(fraction else "").pad_end(14, '0')}".to_int() else panic("it's a number")
}

// The move in a copy's `transform`.
pub fn matrix_of(tag: Tag) -> Affine {
  [a, b, c, d, e, f] = numbers(tag, "transform") else panic("a matrix has six numbers")
  Affine { x_axis: point(a, b), y_axis: point(c, d), origin: point(e, f) }
}

pub data Placed { move: Affine, fill: Text }

// The copies of the tile at this address, such as #tile1.
pub fn copies_of(svg: Str, address: Str) -> List<Placed> {
  tags_of(svg)
    .filter(tag => attribute(tag, "href") == address)
    .map(tag => Placed { move: matrix_of(tag), fill: attribute(tag, "fill") })
}
