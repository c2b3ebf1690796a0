// Reads numbers as SVG's attributes write them, where "1-2.5.5" is three numbers.
import scan { Scanner }
import ./sketch { BadSketch }

const separators = ascii_set(" \t\r\n,")
const digits = ascii_set("0123456789")

// Skips separators, and returns the byte after them without consuming it.
pub fn peek(edit input: Scanner) -> u8? {
  claim input.remaining() <= old input.remaining()

  input.skip_while(separators)
  input.peek_byte()
}

pub fn read(edit input: Scanner) -> F64 {
  claim if succeeds { input.remaining() < old input.remaining() }

  _ = peek(edit input)
  start = input.offset()
  skip_signed_digits(edit input)
  if input.eat(".") { input.skip_while(digits) }
  if input.eat("e") or input.eat("E") { skip_signed_digits(edit input) }
  input.text_since(start).to_float() else fail expected("a number", input.text[start..])
}

fn skip_signed_digits(edit input: Scanner) {
  _ = input.eat("-") or input.eat("+")
  input.skip_while(digits)
}

// An arc's flag is one digit, which needs no separator after it.
pub fn read_flag(edit input: Scanner) -> Bool {
  claim input.remaining() <= old input.remaining()

  _ = peek(edit input)
  if input.eat("1") { return true }
  if input.eat("0") { return false }
  fail expected("0 or 1", input.rest)
}

pub fn read_all(text: Str) -> List<F64> {
  var input = scan.new(text), numbers = List<F64>()
  while peek(edit input) is not none { numbers.push(read(edit input)) }
  numbers
}

table Unit | per_inch: F64 {
  px       | 96.0
  pt       | 72.0
  pc       | 6.0
  mm       | 25.4
  cm       | 2.54
  inch     | 1.0
}

// A length that's a plain number, or has a unit of a fixed size.
pub fn pixels(length: Str) -> F64? {
  text = length.trim()
  for unit in Unit.all {
    if text.strip_suffix(unit.name[..2]) is some(number) {
      return (try number.to_float()) * (Unit.px.per_inch / unit.per_inch)
    }
  }

  text.to_float()
}

pub fn expected(what: Str, rest: Str) -> BadSketch {
  found: Text = if rest.is_empty() { "the end" } else { "\"{rest.first_bytes(12)}\"" }
  BadSketch { message: "expected {what}, but found {found}" }
}

expect read_all(" 1-2.5.5,+3e2\n1E-1 ") == [1.0, -2.5, 0.5, 300.0, 0.1]
expect read_all("1 2mm") fails BadSketch { message: "expected a number, but found \"mm\"" }
