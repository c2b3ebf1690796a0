// Draws one chosen tile for a printer or a cutter. A unit of these SVG files is a millimeter.
import markup
import math { pi }
import ./candidate { Candidate }
import ./contour { Contour }
import ./covering
import ./cut { Cut }
import ./details
import ./drawing { Drawing, ReportLine }
import ./field
import ./grid { Placement }
import ./lengths { Kerf, Length, PageSize }
import ./palette { Inks, Palette }
import ./period
import ./plane { Affine, Bounds, Point, point }
import ./rounding { artwork_places }
import ./sketch { Sketch, Stroke }
import ./svg_text { DefinedTile }

const tile_margin = point(5, 5)
const most_copies = 50_000

// `scale` is how many millimeters a unit of the sketch comes to.
pub type Artwork { found: Candidate, carried: List<Stroke>, scale: F64, inks: Inks }

// `size` is the tile's longer side, when it faces as the sketch does.
pub fn Artwork.new(sketch: Sketch, found: Candidate, size: Length, inks: Inks) -> Artwork {
  Artwork {
    found,
    carried: details.carry(sketch, found),
    scale: size.mm / Bounds.around(found.outline).longer_side(),
    inks,
  }
}

pub type Form = page(PageSize) | repeat | tile(Kerf)

pub fn Artwork.draw(self, form: Form) -> Drawing {
  match form {
    :page(size) => @page(size)
    :repeat => @repeat()
    :tile(kerf) => @tile(kerf)
  }
}

// The line to cut along, and the details apart.
fn Artwork.tile(self, kerf: Kerf = lengths.no_kerf) -> Drawing {
  CutLine { path, size, onto_page, report } = if kerf.mm > 0.0 {
    @around_outline(kerf)
  } else {
    @on_outline()
  }

  svg = document(size + tile_margin * 2.0, """
    <path id="cut" d="{path}" fill="none" stroke="{@inks.lines}" stroke-width="{@weight(field.outline_width)}"/>
    {@details(onto_page)}
    """)
  Drawing { svg, report }
}

// `size` is the path's, and `onto_page` places the piece that it cuts out.
data CutLine { path: Text, size: Point, onto_page: Affine, report: List<ReportLine> = [] }

fn Artwork.on_outline(self) -> CutLine {
  bounds = Bounds.around(@found.outline)
  onto_page = Affine.zoom(@scale, bounds.low, tile_margin)
  CutLine { path: @outline(onto_page), size: (bounds.high - bounds.low) * @scale, onto_page }
}

// The cut moves outward, so that it's the piece that has the tile's size.
fn Artwork.around_outline(self, kerf: Kerf) -> CutLine {
  in_millimeters = Affine.scaling(point(@scale, @scale))
  moved = Cut(@found.outline.map(at => in_millimeters.apply(at)), kerf, tile_margin)
  var report: List<ReportLine> = [:cut(moved.size)]
  if moved.leaves_deep_wood(kerf) { report.push(:deep_wood(moved.depth)) }

  onto_page = Affine { ..in_millimeters, origin: moved.shift }
  CutLine { path: moved.path_data(), size: moved.size, onto_page, report }
}

fn Artwork.page(self, size: PageSize) -> Drawing {
  Drawing { svg: @covered(point(size.width.mm, size.height.mm), Affine {}) }
}

// A rectangle that carries on without a seam when it's laid in rows and columns.
fn Artwork.repeat(self) -> Drawing {
  rectangle = period.rectangle(@found.tile.frame, @palette())
  grid = @found.tile.scheme().grid
  first = @found.onto_sketch.linear(grid.to_plane(rectangle.first)) * @scale
  second = @found.onto_sketch.linear(grid.to_plane(rectangle.second)) * @scale
  pose = squaring(first, second)
  size = pose.apply(first + second).abs()
  Drawing { svg: @covered(size, pose), report: [:repeat(rectangle.tiles, size)] }
}

// Lines up a parallelogram with the page. It turns the side that's nearer to an axis onto that
// axis, and slants the other side along it, which keeps the area.
fn squaring(first: Point, second: Point) -> Affine {
  is_first_nearer = off_axis(first).abs() <= off_axis(second).abs()
  (base, leaning) = if is_first_nearer { (first, second) } else { (second, first) }
  upright = leaning - base * (leaning.dot(base) / base.length_squared())
  Affine.rotation(-off_axis(base))
    .after(Affine { x_axis: base, y_axis: upright })
    .after(Affine { x_axis: base, y_axis: leaning }.inverse())
}

// The angle from the nearest axis, which is at most 45 degrees either way.
fn off_axis(side: Point) -> F64 {
  angle = side.y.atan2(side.x)
  angle - (angle / (pi / 2.0)).round() * (pi / 2.0)
}

fn Artwork.palette(self) -> Palette {
  Palette(@found.tile.scheme(), field.copies(@found), @inks.fills)
}

// A rectangle that's covered with copies. The middle one lies as `pose` leaves the sketch.
fn Artwork.covered(self, size: Point, pose: Affine) -> Text {
  // The tile is defined around the origin, so that its numbers are small on any page.
  onto_origin = pose.after(Affine.zoom(@scale, plane.centroid(@found.outline), point(0, 0)))
  as_defined = onto_origin.after(@found.onto_sketch)
  onto_page = Affine { origin: size / 2.0 }.after(as_defined)

  page = Bounds { low: point(0, 0), high: size }
  copies = covering.cover_page(@found.tile, onto_page, page, most_copies)
    .sorted_by(placed => stacking(placed.placement))
  defined = DefinedTile { grid: @found.tile.scheme().grid, as_defined }
  uses = defined.write_copies(copies, onto_page, @palette(), artwork_places)

  document(size, """
    <clipPath id="page"><rect width="{length(size.x)}" height="{length(size.y)}"/></clipPath>
    <defs><g id="tile">
    <path d="{@outline(onto_origin)}" stroke="{@inks.lines}" stroke-width="{@weight(field.outline_width)}"/>
    {@details(onto_origin)}
    </g></defs>
    <g clip-path="url(#page)">
    {uses}</g>
    """)
}

// Lines have a width, so a copy covers a little of each neighbor that's drawn before it. No slide
// changes this order, so the same copy is on top at both sides of a seam.
fn stacking(placement: Placement) -> (Int, Int, Int, Int, Int, Int) {
  Placement { origin, x_axis, y_axis } = placement
  (origin.y, origin.x, x_axis.x, x_axis.y, y_axis.x, y_axis.y)
}

fn Artwork.outline(self, onto_page: Affine) -> Text {
  Contour(@found.tile, onto_page.after(@found.onto_sketch), artwork_places).path_data()
}

fn Artwork.details(self, onto_page: Affine) -> Html {
  lines = svg_text.line_work(@carried, onto_page, @inks.lines, artwork_places)
  "<g id='details' stroke-width='{@weight(field.detail_width)}'>{lines}</g>"
}

// The width of a line that's this many pixels wide in the sheet's field.
fn Artwork.weight(self, pixels: F64) -> Text { length(pixels * @scale / field.scale(@found)) }

fn document(size: Point, contents: Html) -> Text {
  (width, height) = (length(size.x), length(size.y))
  file: Html = """
    <svg xmlns="http://www.w3.org/2000/svg" width="{width}mm" height="{height}mm" viewBox="0 0 {width} {height}" stroke-linejoin="round" stroke-linecap="round">
    {contents}
    </svg>

    """
  file.xml()
}

// A length with no zeros at its end, so that a page of 210 mm says just that.
fn length(mm: F64) -> Text {
  var text = mm.to_fixed(artwork_places + 3)
  while text.ends_with("0") {
    decreases text.size

    _ = text.pop()
  }

  text.trim_suffix(".")
}
