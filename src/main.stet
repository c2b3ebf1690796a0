// interlock SKETCH
//
// Exits with 1 if the sketch can't be used, and with 2 for a wrong option or an unreadable file.
import cli
import io
import system
import ./point_list
import ./sketch { BadSketch, Sketch }
import ./svg_drawing

// Bends a sketched animal into a tile that covers the page.
data Options {
  sketch: cli.FileOrDash,  // an SVG file or a list of points, or - for standard input
}

Options is cli.Cli { sketch as "SKETCH" }

fn read_sketch(file: cli.FileOrDash) -> Sketch {
  bytes = io.reader_or_stdin(file.path()).read_all()
  text = bytes.utf8() else fail BadSketch { message: "the sketch isn't UTF-8 text" }
  source = text.trim_prefix("\u{feff}")
  is_svg = source.trim_start().starts_with("<")
  Sketch(if is_svg { svg_drawing.read(source) } else { point_list.read(source) })
}

fn report_error(exit_code: u8, message: Str) -> u8 {
  io.report(exit_code, "interlock: {system.unquoted_line(message)}")
}

fn main() -> u8 {
  options = cli.read<Options>("interlock") catch e { return cli.report(e) }
  drawing = read_sketch(options.sketch) catch e {
    return match e {
      BadSketch(problem) => report_error(1, problem.message)
      io.Error(problem) => report_error(2, "{problem}")
    }
  }

  Console.print("an outline of {drawing.outline.size} points")
  0
}
