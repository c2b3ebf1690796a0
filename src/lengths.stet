// The lengths that the command line gives, in millimeters.

const longest = 10_000
const widest_kerf = 10

pub data Length { mm: F64 }

pub Length is Shown {
  fn text(self) -> Text { "{@mm}" }
}

pub Length is FromText {
  misfit = "has to be a length from 1 to 10000, in millimeters"

  fn read(text: Str) -> Length? { Length { mm: try millimeters(text, 1, longest) } }
}

// The range is judged by the digits, since a float could round a length into it.
fn millimeters(text: Str, least: Int, most: Int) -> F64? {
  (before, after) = text.cut('.')
  whole = try before.parse_digits(10)
  fraction = after else "0"
  if fraction.is_empty() or not fraction.bytes.all(byte => byte.is_digit()) { return none }

  is_whole = fraction.bytes.all(byte => byte == '0')
  if whole < least or whole > most or (whole == most and not is_whole) { return none }
  text.to_float()
}

// The width of the strip that a cutter takes away.
pub data Kerf { mm: F64 }

pub const no_kerf = Kerf { mm: 0 }

pub Kerf is Shown {
  fn text(self) -> Text { "{@mm}" }
}

pub Kerf is FromText {
  misfit = "has to be a length from 0 to 10, in millimeters"

  fn read(text: Str) -> Kerf? { Kerf { mm: try millimeters(text, 0, widest_kerf) } }
}

pub data PageSize { width: Length, height: Length }

pub PageSize is Shown {
  fn text(self) -> Text { "{@width}x{@height}" }
}

pub PageSize is FromText {
  misfit = "has to be WIDTHxHEIGHT, each a length from 1 to 10000, in millimeters"

  fn read(text: Str) -> PageSize? {
    (width, height) = text.cut('x')
    PageSize { width: try Length.read(width), height: try Length.read(try height) }
  }
}
