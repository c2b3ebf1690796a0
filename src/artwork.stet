// Draws one chosen tile for a printer or a cutter. A unit of these SVG files is a millimeter.
import markup
import ./candidate { Candidate }
import ./contour { Contour }
import ./details
import ./lengths { Length }
import ./palette { Inks }
import ./plane { Affine, Bounds, Point, point }
import ./sheet
import ./sketch { Sketch, Stroke }
import ./svg_text

// This keeps edges far nearer than the 0.01 mm that's asked, even at the far side of a large page.
const places = 6

const tile_margin = point(5, 5)

// `scale` is how many millimeters a unit of the sketch comes to.
pub type Artwork { found: Candidate, carried: List<Stroke>, scale: F64, inks: Inks }

// `size` is the tile's longer side, when it faces as the sketch does.
pub fn Artwork.new(drawing: Sketch, found: Candidate, size: Length, inks: Inks) -> Artwork {
  Artwork {
    found,
    carried: details.carry(drawing.details, found.sources, found.outline),
    scale: size.mm / Bounds.around(found.outline).longer_side(),
    inks,
  }
}

// The outline to cut along, and its details apart.
pub fn Artwork.tile(self) -> Text {
  bounds = Bounds.around(@found.outline)
  onto_page = Affine.zoom(@scale, bounds.low, tile_margin)
  document((bounds.high - bounds.low) * @scale + tile_margin * 2.0, """
    <path id="cut" d="{@outline(onto_page)}" fill="none" stroke="{@inks.lines}" stroke-width="{@weight(sheet.outline_width)}"/>
    {@details(onto_page)}
    """)
}

fn Artwork.outline(self, onto_page: Affine) -> Text {
  Contour(@found.tile, onto_page.after(@found.onto_sketch), places).path_data()
}

fn Artwork.details(self, onto_page: Affine) -> Html {
  lines = svg_text.line_work(@carried, onto_page, @inks.lines, places)
  "<g id='details' stroke-width='{@weight(sheet.detail_width)}'>{lines}</g>"
}

// The width of a line that's this many pixels wide in the sheet's field.
fn Artwork.weight(self, pixels: F64) -> Text { length(pixels * @scale / sheet.field_scale(@found)) }

fn document(size: Point, contents: Html) -> Text {
  (width, height) = (length(size.x), length(size.y))
  file: Html = """
    <svg xmlns="http://www.w3.org/2000/svg" width="{width}mm" height="{height}mm" viewBox="0 0 {width} {height}" stroke-linejoin="round" stroke-linecap="round">
    {contents}
    </svg>

    """
  file.xml()
}

// A length with no zeros at its end, so that a page of 210 mm says just that.
fn length(mm: F64) -> Text {
  var text = mm.to_fixed(places + 3)
  while text.ends_with("0") {
    decreases text.size

    _ = text.pop()
  }

  text.trim_suffix(".")
}
