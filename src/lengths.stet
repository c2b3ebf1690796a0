// The lengths that the command line gives, in millimeters.

const longest = 10_000

pub data Length { mm: F64 }

pub Length is Shown {
  fn text(self) -> Text { "{@mm}" }
}

pub Length is FromText {
  misfit = "has to be a length from 1 to 10000, in millimeters"

  // The range is judged by the digits, since a float could round a length into it.
  fn read(text: Str) -> Length? {
    (before, after) = text.cut('.')
    whole = try before.parse_digits(10)
    fraction = after else "0"
    if fraction.is_empty() or not fraction.bytes.all(byte => byte.is_digit()) { return none }

    is_whole = fraction.bytes.all(byte => byte == '0')
    if whole < 1 or whole > longest or (whole == longest and not is_whole) { return none }
    Length { mm: try text.to_float() }
  }
}

pub data PageSize { width: Length, height: Length }

pub PageSize is Shown {
  fn text(self) -> Text { "{@width}x{@height}" }
}

pub PageSize is FromText {
  misfit = "has to be WIDTHxHEIGHT, each a length from 1 to 10000, in millimeters"

  fn read(text: Str) -> PageSize? {
    (width, height) = text.cut('x')
    PageSize { width: try Length.read(width), height: try Length.read(try height) }
  }
}
