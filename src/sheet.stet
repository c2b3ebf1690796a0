// Draws the results as one SVG file, with a row for each tile: the sketch, the tile over the
// sketch, and a field of copies.
import markup
import ./candidate { Candidate }
import ./contour { Contour }
import ./details
import ./field
import ./grid { Turn }
import ./palette { Inks, Palette, usual_ink }
import ./plane { Affine, Bounds, point }
import ./sketch { Sketch, Stroke }
import ./svg_text { DefinedTile, line_work, number, pair, path_data }

const margin = 32
const title_height = 40
const gap = 16
const panel_width = 300
const panel_height = (field.height - gap) / 2
const field_left = panel_width + gap
const page_width = field_left + field.width + 2 * margin
const row_height = title_height + field.height + margin

const edge_colors = ["#d1453b", "#1f77b4", "#2e9448", "#c98400", "#8a4fb5"]

pub fn draw(sketch: Sketch, best: [Candidate], inks: Inks = Inks {}) -> Text {
  // One scale serves every panel, so that any two shapes on the sheet can be compared.
  bounds = Bounds.around(sketch.outline + best.flat_map(found => copy found.outline))
  size = bounds.high - bounds.low
  scale = min(F64(panel_width - 36) / size.x, F64(panel_height - 56) / size.y)
  onto_panel =
    Affine.zoom(scale, bounds.center(), point(F64(panel_width / 2), F64(panel_height / 2)))

  rows = List.filled_by(best.size, index => row(index + 1, sketch, best[index], onto_panel, inks))
  height = margin + best.size * row_height
  page: Html = """
    <svg xmlns="http://www.w3.org/2000/svg" width="{page_width}" height="{height}" viewBox="0 0 {page_width} {height}" font-family="Helvetica, Arial, sans-serif" stroke-linejoin="round" stroke-linecap="round">
    <title>Creatures that interlock</title>
    <clipPath id="panel"><rect width="{panel_width}" height="{panel_height}" rx="8"/></clipPath>
    <clipPath id="window"><rect width="{field.width}" height="{field.height}" rx="8"/></clipPath>
    <defs>
    <path id="outline" d="{path_data(sketch.outline, onto_panel, is_closed: true, places: 2)}" fill="#ebe8e1"/>
    <g id="sketch" clip-path="url(#panel)">
    <use href="#outline" stroke="{usual_ink}" stroke-width="1.6"/>
    {line_work(sketch.details, onto_panel, usual_ink, 2)}</g>
    </defs>
    <rect width="{page_width}" height="{height}" fill="#f6f3ec"/>
    {rows}</svg>

    """
  page.xml()
}

fn row(rank: Int, sketch: Sketch, found: Candidate, onto_panel: Affine, inks: Inks) -> Html {
  scheme = found.tile.scheme()
  carried = details.carry(sketch, found)
  onto_field = field.zoom(found)
  outline = Contour(found.tile, onto_field.after(found.onto_sketch))
  """
    <g transform="translate({margin} {margin + (rank - 1) * row_height + title_height})" fill="{usual_ink}">
    <text y="-14" font-size="20" font-weight="bold">{rank}. {scheme.title}</text>
    <text x="{field_left + field.width}" y="-14" font-size="14" text-anchor="end">{scheme.option()} · {scheme.code} · {found.percent()} from the sketch</text>
    {panel("Sketch")}
    <use href="#sketch"/>
    <g transform="translate(0 {panel_height + gap})">
    {panel("Tile, over the sketch")}
    <use href="#outline"/>
    <g opacity="0.45">{line_work(carried, onto_panel, usual_ink, 2)}</g>
    {paired_edges(found, outline, onto_panel, onto_field)}</g>
    <g transform="translate({field_left} 0)">{drawn_field(rank, found, outline, carried, onto_field, inks)}</g>
    </g>

    """
}

fn panel(caption: Str) -> Html {
  """
    <rect width="{panel_width}" height="{panel_height}" rx="8" fill="#fff"/>
    <text x="10" y="18" font-size="12" fill="#6b7480">{caption}</text>
    """
}

// Draws each pair of edges in a color of its own, with a key that names its move. They're the
// field's outline under a zoom, since rounding them afresh could make them cross.
fn paired_edges(
  found: Candidate,
  outline: Contour,
  onto_panel: Affine,
  onto_field: Affine,
) -> Html {
  scheme = found.tile.scheme()
  onto_page = onto_panel.after(found.onto_sketch)
  var leaders = List<Size>(), lines = List<Html>(), dots = List<Html>(), key = List<Html>()
  for index, edge in found.tile.edges {
    pairing = scheme.pairing(index)
    if index <= pairing.partner { leaders.push(index) }
    color = edge_colors[leaders.find(min(index, pairing.partner)) else panic("it came earlier")]
    if index <= pairing.partner {
      key.push("<tspan dx='6' fill='{color}'>{move_name(pairing.turn)}</tspan>")
    }

    lines.push("<path d='{outline.edge_path_data(index)}' stroke='{color}'/>\n")
    corner = onto_page.apply(scheme.grid.to_plane(edge[0]))
    dots.push("<circle cx='{number(corner.x, 2)}' cy='{number(corner.y, 2)}' r='3'/>")
  }

  onto_here = onto_panel.after(onto_field.inverse())
  scale = onto_here.x_axis.x
  """
    <g transform="translate({pair(onto_here.origin, 3)}) scale({scale})" fill="none" stroke-width="{number(2.2 / scale, 3)}">{lines}</g>{dots}
    <text x="4" y="{panel_height - 9}" font-size="11" font-weight="bold">{key}</text>
    """
}

table move_name(turn: Turn) -> Str {
  :no_turn                        => "slide"
  :half                           => "half turn"
  :quarter_left or :quarter_right => "quarter turn"
  :third_left or :third_right     => "third turn"
  :sixth_left or :sixth_right     => "sixth turn"
  :flip_x or :flip_y              => "flip"
}

// The tile is defined once, facing as the sketch does, so that editing it changes every copy.
fn drawn_field(
  rank: Int,
  found: Candidate,
  outline: Contour,
  carried: [Stroke],
  onto_field: Affine,
  inks: Inks,
) -> Html {
  (scheme, copies) = (found.tile.scheme(), field.copies(found))
  onto_page = onto_field.after(found.onto_sketch)
  defined = DefinedTile { rank, grid: scheme.grid, as_defined: onto_page }
  uses = defined.write_copies(copies, onto_page, Palette(scheme, copies, inks.fills), places: 3)
  """
    <defs><g id="tile{rank}" stroke="{inks.lines}">
    <path d="{outline.path_data()}" stroke-width="{field.outline_width}"/>
    {line_work(carried, onto_field, inks.lines, 2)}
    </g></defs>
    <g clip-path="url(#window)">
    {uses}</g>
    """
}
