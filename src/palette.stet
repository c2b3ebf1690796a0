// The colors that a drawing is printed in, and which of them fills each copy of a tile.
import ./covering { TileCopy }
import ./grid { Spot }
import ./scheme { Frame, Scheme }

pub data Color { rgb: Rgb }

type Rgb = Int where 0 <= it <= 0xffffff

pub Color is Shown {
  fn text(self) -> Text { "#{@rgb.hex(6)}" }
}

pub Color is FromText {
  misfit = "has to be a color, written as #rrggbb"

  fn read(text: Str) -> Color? {
    digits = try text.strip_prefix("#")
    if digits.size != 6 { return none }
    Color { rgb: try Rgb.of(try digits.parse_digits(16)) }
  }
}

// Three colors serve any scheme.
pub type Fills = List<Color> where is_none_or_three(it), "has to be given three different colors"

fn is_none_or_three(colors: [Color]) -> Bool {
  [a, b, c] = colors else return colors.is_empty()
  a != b and b != c and a != c
}

// `lines` is for outlines and details. With no `fills`, the copies have their usual colors.
pub data Inks { lines: Color = usual_ink, fills: Fills = [] }

pub const usual_ink = Color { rgb: 0x22303c }

const usual_colors: List<Color> =
  [0xf4e6c8, 0xe2795a, 0x4f9aa6, 0xedb95a, 0x9dbb88, 0x9a87b5][..].map(rgb => Color { rgb })

// If there are `headings`, a copy's color goes by the way that it faces, and otherwise by its
// shade.
pub type Palette { colors: List<Color>, headings: List<Spot>? = none }

// A pentagon's neighbors are all turned from it, so unless colors are given, each way that it faces
// gets its own, in the order that they come in the field.
pub fn Palette.new(scheme: Scheme, in_field: [TileCopy], given: Fills) -> Palette {
  if not given.is_empty() { return Palette { colors: given } }
  if scheme.edge_count() == 6 { return Palette { colors: usual_colors } }

  headings = Set.of(in_field.map(placed => placed.placement.x_axis)).keys()
  Palette { colors: usual_colors, headings }
}

pub fn Palette.fill(self, placed: TileCopy) -> Color {
  headings = @headings else return @colors[placed.shade.color]
  @colors[
    headings.find(placed.placement.x_axis) else panic("a field has copies that face each way")
  ]
}

// Whether sliding one copy onto the other would lay every copy on one of its own color.
pub fn Palette.is_same_kind(self, a: TileCopy, b: TileCopy) -> Bool {
  a.placement.x_axis == b.placement.x_axis
    and a.placement.y_axis == b.placement.y_axis
    and (@headings is not none or a.shade == b.shade)
}

// With three colors, given or not, a copy's neighbor never has its color.
pub proof fn neighbors_differ(
  frame: Frame,
  in_field: [TileCopy],
  given: Fills,
  placed: TileCopy,
  edge: Size,
) {
  require edge < frame.moves.size
  require given.size == 3 or frame.moves.size == 6

  spec colors = Palette(frame.scheme, in_field, given)
  claim if placed.neighbor(frame, edge) returns next { colors.fill(next) != colors.fill(placed) }
  claim given.is_empty() or given.has(colors.fill(placed))
}
