// Reads the `d` attribute of an SVG path.
import scan { Scanner }
import ./curves { Arc }
import ./plane { Point, point }
import ./sketch { Stroke }
import ./svg_numbers

// The last control point of the previous curve, which S and T mirror.
type Handle = straight | cubic(Point) | quadratic(Point)

// `points` is the stroke being drawn, and always ends where the pen is.
type Pen {
  strokes: List<Stroke> = [],
  points: List<Point> = [point(0, 0)],
  handle: Handle = :straight,
}

pub fn read(text: Str) -> List<Stroke> {
  var input = scan.new(text), pen = Pen {}, repeated: u8? = none
  while svg_numbers.peek(edit input) is some(next) {
    // Each pass reads a letter, or else repeats a command that reads a number.
    invariant repeated is not some('z' | 'Z')
    decreases input.remaining()

    command = if is_command(next) {
      _ = input.next()
      next
    } else {
      repeated else fail svg_numbers.expected("a path command", input.rest)
    }

    pen.obey(command, edit input)
    repeated = match command {
      'M' => 'L'
      'm' => 'l'
      'Z' | 'z' => none
      else => command
    }
  }

  pen.lift(point(0, 0), is_closed: false)
  take pen.strokes
}

fn is_command(letter: u8) -> Bool { "mzlhvcsqta".bytes.has(letter.lower_ascii()) }

fn Pen.obey(edit self, command: u8, edit input: Scanner) {
  // Every command but Z reads a number.
  claim if succeeds {
    input.remaining() <= old input.remaining() - if command is 'z' | 'Z' { 0 } else { 1 }
  }

  at = @points[@points.size - 1]
  base = if command == command.lower_ascii() { at } else { point(0, 0) }
  handle = replace(edit @handle, :straight)
  match command.lower_ascii() {
    'm' => @lift(base + read_point(edit input), is_closed: false)
    'z' => @lift(@points[0], is_closed: true)
    'l' => @points.push(base + read_point(edit input))
    'h' => @points.push(point(base.x + svg_numbers.read(edit input), at.y))
    'v' => @points.push(point(at.x, base.y + svg_numbers.read(edit input)))
    'c' | 's' => {
      mirrored = if handle is :cubic(last) { at * 2.0 - last } else { at }
      first = if command is 'c' | 'C' { base + read_point(edit input) } else { mirrored }
      second = base + read_point(edit input)
      @points.append(curves.cubic(at, first, second, base + read_point(edit input)))
      @handle = :cubic(second)
    }
    'q' | 't' => {
      mirrored = if handle is :quadratic(last) { at * 2.0 - last } else { at }
      control = if command is 'q' | 'Q' { base + read_point(edit input) } else { mirrored }
      @points.append(curves.quadratic(at, control, base + read_point(edit input)))
      @handle = :quadratic(control)
    }
    'a' => {
      arc = Arc {
        radii: read_point(edit input),
        degrees: svg_numbers.read(edit input),
        is_large: svg_numbers.read_flag(edit input),
        is_forward: svg_numbers.read_flag(edit input),
      }

      @points.append(arc.between(at, base + read_point(edit input)))
    }
    else => panic("only commands are obeyed")
  }
}

// Ends the stroke, and starts the next one at `to`.
fn Pen.lift(edit self, to: Point, is_closed: Bool) {
  points = replace(edit @points, [to])
  if points.size > 1 { @strokes.push(Stroke { points, is_closed }) }
}

fn read_point(edit input: Scanner) -> Point {
  x = svg_numbers.read(edit input)
  point(x, svg_numbers.read(edit input))
}
