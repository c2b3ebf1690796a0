// Writes lines and numbers for an SVG file. `places` is how many decimal places a coordinate gets.
import markup
import ./covering { TileCopy }
import ./details
import ./grid { Grid }
import ./palette { Color, Palette }
import ./plane { Affine, Point }
import ./sketch { Stroke }

pub fn line_work(strokes: [Stroke], onto_page: Affine, ink: Color, places: Int) -> Html {
  var paths = List<Html>()
  for stroke in strokes {
    fill = if details.kind_of(stroke) is :eye { "{ink}" } else { "none" }
    paths.push(
      "<path d='{path_data(stroke.points, onto_page, stroke.is_closed, places)}' fill='{fill}'/>\n"
    )
  }

  "<g stroke='{ink}'>{paths}</g>"
}

pub fn path_data(points: [Point], onto_page: Affine, is_closed: Bool, places: Int) -> Text {
  pairs = points.map(at => pair(onto_page.apply(at), places))
  "M{pairs.join(" ")}{if is_closed { "Z" } else { "" }}"
}

// A tile that's in the file's definitions. Its id is `tile`, followed on a sheet by its rank.
// `as_defined` takes the tile to where it's drawn there.
pub data DefinedTile { rank: Int? = none, grid: Grid, as_defined: Affine }

// `onto_page` takes the tile itself to the page, and the copies lie around it.
pub fn DefinedTile.write_copies(
  self,
  copies: [TileCopy],
  onto_page: Affine,
  colors: Palette,
  places: Int,
) -> List<Html> {
  onto_tile = @as_defined.inverse()
  var uses = List<Html>()
  for placed in copies {
    move = onto_page.after(placed.placement.in_plane(@grid)).after(onto_tile)
    (transform, fill) = (matrix(move, places), colors.fill(placed))

    // The address is spelled out, since a Url would be checked again for each copy.
    uses.push(match @rank {
      some(rank) => "<use href='#tile{rank}' transform='{transform}' fill='{fill}'/>\n"
      none => "<use href='#tile' transform='{transform}' fill='{fill}'/>\n"
    })
  }

  uses
}

// The axes get more places, since coordinates multiply their rounding.
fn matrix(move: Affine, places: Int) -> Text {
  (x_axis, y_axis) = (pair(move.x_axis, places + 3), pair(move.y_axis, places + 3))
  "matrix({x_axis} {y_axis} {pair(move.origin, places)})"
}

pub fn pair(at: Point, places: Int) -> Text { "{number(at.x, places)},{number(at.y, places)}" }

pub fn number(value: F64, places: Int) -> Text { value.round_to(places).to_fixed(places) }
