// Reads a page, a repeat or a tile back from its SVG, and looks for a broken rule in what's there.
import html { Tag }
import /src/crossing
import /src/plane { Affine, Bounds, Point, point }
import ./picture { attribute, numbers, points_of }

// Lengths are in millimeters. `weights` has the widths of the outline and of the details.
pub data Print {
  size: Point,
  outline: Text,
  ring: List<Point>,
  details: List<List<Point>>,
  weights: Point,
}

pub fn read(svg: Str) -> Print {
  tags = html.tokens(svg).filter_map(token => if token is :start(tag) { tag } else { none })
  size = point(millimeters(tags[0], "width"), millimeters(tags[0], "height"))
  if numbers(tags[0], "viewBox") != [0.0, 0.0, size.x, size.y] {
    panic("a unit isn't a millimeter")
  }

  paths = tags.filter(tag => tag.name == "path")
  group = tags.first_where(tag => tag.get("id") == "details") else panic("it's always there")
  Print {
    size,
    outline: attribute(paths[0], "d"),
    ring: points_of(attribute(paths[0], "d")),
    details: paths[1..].map(tag => points_of(attribute(tag, "d"))),
    weights: point(numbers(paths[0], "stroke-width")[0], numbers(group, "stroke-width")[0]),
  }
}

fn millimeters(tag: Tag, name: Str) -> F64 {
  attribute(tag, name).strip_suffix("mm")?.to_float() else panic("it's in millimeters")
}

pub fn Print.is_simple(self) -> Bool { crossing.is_simple(picture.exact_points(@outline)) }

// How far the outline is from a tile of the sheet, in the sheet's pixels, if that tile is brought
// to this size and moved but not turned.
pub fn Print.gap_from(self, row: picture.Row, size: F64) -> F64 {
  shown = points_of(row.outline)
  if shown.size != @ring.size { return F64.infinity() }

  onto_sheet = Affine.zoom(Bounds.around(shown).longer_side() / size, @ring[0], shown[0])
  var most = 0.0
  for i, at in @ring { most = max(most, (onto_sheet.apply(at) - shown[i]).length()) }
  most
}
