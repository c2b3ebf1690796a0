// Reads a picture back from its SVG, and looks for a broken rule in what's written there.
import html { Tag }
import /src/crossing
import /src/grid { Spot, spot }
import /src/tile

// One tile's part of the picture. `outline` is the field's, and `edges` are the small panel's.
pub data Row { outline: Text = "", edges: List<Text> = [] }

pub fn rows(svg: Str) -> List<Row> {
  tags = html.tokens(svg).filter_map(token => if token is :start(tag) { tag } else { none })
  var found = List<Row>()
  for index, tag in tags {
    if attribute(tag, "transform").starts_with("translate(32 ") { found.push(Row {}) }
    if found.is_empty() { continue }

    edit row = found[found.size - 1]
    if attribute(tag, "id") == "tile{found.size}" { row.outline = attribute(tags[index + 1], "d") }
    if tag.name == "path" and tag.get("stroke") is not none { row.edges.push(attribute(tag, "d")) }
  }

  found
}

fn attribute(tag: Tag, name: Str) -> Str { tag.get(name) else "" }

// Says what's wrong with each row that breaks a rule.
pub fn faults(svg: Str) -> List<Text> {
  var found = List<Text>()
  for index, row in rows(svg) {
    if row.fault() is some(fault) { found.push("tile {index + 1}: {fault}") }
  }

  found
}

pub fn Row.fault(self) -> Text? {
  if not crossing.is_simple(exact_points(@outline)) { return "the field's outline crosses itself" }
  if not crossing.is_simple(tile.join(@edges.map(edge => exact_points(edge)))) {
    return "the panel's outline crosses itself"
  }

  none
}

// A path's points in units of 1e-12, read without a float.
fn exact_points(path: Str) -> List<Spot> {
  path.trim_prefix("M").trim_suffix("Z").words().map(pair => {
    (x, some(y)) = pair.cut(',') else panic("a point has two numbers")
    spot(exact_number(x), exact_number(y))
  })
}

fn exact_number(text: Str) -> Int {
  (whole, fraction) = text.cut('.')
  "{whole}{(fraction else "").pad_end(12, '0')}".to_int() else panic("it's a number")
}
