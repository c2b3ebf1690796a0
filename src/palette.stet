// Which color each copy of a tile is filled with.
import ./field { Repeat }
import ./grid { Spot }
import ./scheme { Scheme }

pub data Color { rgb: Rgb }

type Rgb = Int where 0 <= it <= 0xffffff

Color is Shown {
  fn text(self) -> Text { "#{@rgb.hex(6)}" }
}

// Three colors serve any scheme.
pub type Trio = [Color; 3] where it[0] != it[1] and it[1] != it[2] and it[0] != it[2]

const usual_colors: List<Color> =
  [0xf4e6c8, 0xe2795a, 0x4f9aa6, 0xedb95a, 0x9dbb88, 0x9a87b5][..].map(rgb => Color { rgb })

// If there are `headings`, a copy's color goes by the way that it faces, and otherwise by its
// shade.
pub type Palette { colors: List<Color>, headings: List<Spot>? = none }

// A pentagon's neighbors are all turned from it, so unless colors are given, each way that it faces
// gets its own, in the order that they come in the field.
pub fn Palette.new(scheme: Scheme, in_field: [Repeat], given: Trio?) -> Palette {
  if given is some(three) { return Palette { colors: copy three[..] } }
  if scheme.edge_count() == 6 { return Palette { colors: usual_colors } }

  headings = Set.of(in_field.map(repeat => repeat.placement.x_axis)).keys()
  Palette { colors: usual_colors, headings }
}

pub fn Palette.fill(self, repeat: Repeat) -> Color {
  headings = @headings else return @colors[repeat.shade.color]
  @colors[
    headings.find(repeat.placement.x_axis) else panic("a field has copies that face each way")
  ]
}
