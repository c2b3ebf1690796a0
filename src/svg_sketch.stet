// Reads the lines that an SVG file draws.
import html { Tag, Token }
import ./curves
import ./plane { Affine, Point, point }
import ./sketch { BadSketch, Stroke }
import ./svg_numbers
import ./svg_path
import ./svg_style { Paint, Styles }
import ./svg_tokens
import ./svg_viewport { Viewport }

// What a group passes on to the elements inside it. There's no viewport until the first <svg>.
type Context {
  onto_page: Affine = Affine {},
  is_visible: Bool = true,
  paint: Paint = Paint {},
  viewport: Viewport? = none,
}

// A shape that paints nothing is left out, unless that would leave no line at all.
pub fn read(source: Str) -> List<Stroke> {
  tokens = tokens_of(source)
  styles = Styles(tokens)
  painted = strokes_in(tokens, styles, needs_paint: true)
  if painted.any(stroke => stroke.points.size >= 2) { return painted }

  strokes_in(tokens, styles, needs_paint: false)
}

fn strokes_in(tokens: [Token], styles: Styles, needs_paint: Bool) -> List<Stroke> {
  // There's an entry for each open element, which is none if what it holds isn't drawn.
  var open: List<Context?> = [Context {}], strokes = List<Stroke>()
  for token in tokens {
    if token is :end(_) and open.size > 1 { _ = open.pop() }
    :start(tag) = token else continue

    var inner: Context? = none
    if open[open.size - 1] is some(outer) and styles.value(tag, :display) != "none" {
      paint = outer.paint.inside(tag, styles)

      // What's in a group may have a fill or a stroke of its own, but can't undo its opacity.
      may_paint = paint.has_opacity and (paint.has_fill or paint.has_stroke or is_group(tag))
      if may_paint or not needs_paint {
        inner = add_element(edit strokes, tag, Context { ..outer, paint }, styles) catch problem {
          fail BadSketch { message: "in <{tag.name}>: {problem.message}" }
        }
      }
    }

    if not tag.is_self_closing { open.push(inner) }
  }

  strokes
}

fn is_group(tag: Tag) -> Bool { tag.name is "svg" | "g" | "a" | "switch" }

// The tokenizer forgives a file that's cut short, which may have lost the outline itself.
fn tokens_of(source: Str) -> List<Token> {
  tokens = without_prefixes(svg_tokens.of(source))
  opened =
    tokens.count(token => token is :start(tag) and tag.name == "svg" and not tag.is_self_closing)
  closed = tokens.count(token => token is :end(name) and name == "svg")
  if closed < opened {
    fail BadSketch { message: "the file ends before its </svg>" }
  }

  tokens
}

// A file may declare a prefix for SVG's own elements, as in <svg:path>.
fn without_prefixes(take tokens: List<Token>) -> List<Token> {
  var prefixes = Set<Text>()
  for edit token in tokens {
    if edit token is :start(tag) {
      for (name, value) in tag.attributes {
        if name.strip_prefix("xmlns:") is some(prefix) and value == "http://www.w3.org/2000/svg" {
          prefixes.add(prefix)
        }
      }

      tag.name = unprefixed(tag.name, prefixes)
    }

    if edit token is :end(name) { name = unprefixed(name, prefixes) }
  }

  tokens
}

fn unprefixed(name: Str, prefixes: Set<Text>) -> Text {
  if name.cut(':') is (prefix, some(rest)) and prefixes.has(prefix) { rest } else { name }
}

// Adds an element's own strokes, and returns the context for its children if it's a group.
fn add_element(edit strokes: List<Stroke>, tag: Tag, outer: Context, styles: Styles) -> Context? {
  onto_page = outer.onto_page.after(read_transform(tag.get("transform") else ""))
  is_visible = match styles.value(tag, :visibility) else "inherit" {
    "visible" => true
    "hidden" | "collapse" => false
    else => outer.is_visible
  }

  if is_visible {
    for stroke in strokes_of(tag) {
      strokes.push(Stroke { ..stroke, points: stroke.points.map(at => onto_page.apply(at)) })
    }
  }

  if not is_group(tag) { return none }
  if tag.name != "svg" { return Context { ..outer, onto_page, is_visible } }

  viewport = if outer.viewport is some(around) { around.inside(tag) } else { Viewport.of_page(tag) }
  Context { ..outer, onto_page: onto_page.after(viewport.onto_outer), is_visible, viewport }
}

// A <rect> is left out, since it's nearly always the page's background and would be taken for the
// outline.
fn strokes_of(tag: Tag) -> List<Stroke> {
  match tag.name {
    "path" => svg_path.read(tag.get("d") else "")
    "polygon" => [Stroke { points: listed_points(tag), is_closed: true }]
    "polyline" => [Stroke { points: listed_points(tag) }]
    "line" => [Stroke { points: [pair(tag, "x1", "y1"), pair(tag, "x2", "y2")] }]
    "circle" => [oval(tag, pair(tag, "r", "r"))]
    "ellipse" => [oval(tag, pair(tag, "rx", "ry"))]
    else => []
  }
}

fn oval(tag: Tag, radii: Point) -> Stroke {
  shape = Affine { ..Affine.scaling(radii), origin: pair(tag, "cx", "cy") }
  Stroke { points: curves.ellipse(shape), is_closed: true }
}

fn pair(tag: Tag, x: Str, y: Str) -> Point { point(length(tag, x), length(tag, y)) }

// SVG takes a length that's left out to be 0.
fn length(tag: Tag, name: Str) -> F64 {
  text = tag.get(name) else return 0
  svg_numbers.pixels(text) else fail svg_numbers.expected("a number for {name}", text)
}

fn listed_points(tag: Tag) -> List<Point> {
  numbers = svg_numbers.read_all(tag.get("points") else "")
  if numbers.size % 2 != 0 { fail BadSketch { message: "the last point has no y" } }
  List.filled_by(numbers.size / 2, i => point(numbers[2 * i], numbers[2 * i + 1]))
}

fn read_transform(text: Str) -> Affine {
  var whole = Affine {}
  for part in text.split(')') {
    if part.is_blank() or part.trim() == "none" { continue }
    (name, some(arguments)) = part.cut('(') else fail svg_numbers.expected("a transform", part)
    step = transform(name.replace(",", " ").trim(), svg_numbers.read_all(arguments))
      else fail svg_numbers.expected("a transform", part)
    whole = whole.after(step)
  }

  whole
}

fn transform(name: Str, numbers: [F64]) -> Affine? {
  match (name, numbers) {
    ("matrix", [a, b, c, d, e, f]) => Affine {
      x_axis: point(a, b),
      y_axis: point(c, d),
      origin: point(e, f),
    }
    ("translate", [x]) => Affine { origin: point(x, 0) }
    ("translate", [x, y]) => Affine { origin: point(x, y) }
    ("scale", [both]) => Affine.scaling(point(both, both))
    ("scale", [x, y]) => Affine.scaling(point(x, y))
    ("rotate", [degrees]) => Affine.rotation(degrees.to_radians())
    ("rotate", [degrees, x, y]) => {
      turn = Affine.rotation(degrees.to_radians())
      Affine { ..turn, origin: point(x, y) - turn.apply(point(x, y)) }
    }
    ("skewX", [degrees]) => Affine { y_axis: point(degrees.to_radians().tan(), 1) }
    ("skewY", [degrees]) => Affine { x_axis: point(1, degrees.to_radians().tan()) }
    else => none
  }
}
