// interlock SKETCH
//
// Exits with 1 if the sketch can't be used, and with 2 for a wrong option or an unreadable file.
import cli
import io
import system
import ./candidate
import ./point_list
import ./scheme { Scheme }
import ./search { Effort }
import ./sketch { BadSketch, Sketch }
import ./svg_drawing
import ./track { Track }

// Bends a sketched animal into a tile that covers the page.
data Options {
  sketch: cli.FileOrDash,    // an SVG file or a list of points, or - for standard input
  top: Count = 4,            // how many tiles to show
  schemes: List<Scheme>,     // try only this scheme, and any others that are named
  effort: Effort = :normal,  // how hard to look
}

type Count = Int where it >= 1

Options is cli.Cli {
  sketch as "SKETCH", top as "-n --top", schemes as "--scheme", effort as "--effort"
}

fn read_sketch(file: cli.FileOrDash) -> Sketch {
  bytes = io.reader_or_stdin(file.path()).read_all()
  text = bytes.utf8() else fail BadSketch { message: "the sketch isn't UTF-8 text" }
  source = text.trim_prefix("\u{feff}")
  is_svg = source.trim_start().starts_with("<")
  Sketch(if is_svg { svg_drawing.read(source) } else { point_list.read(source) })
}

fn report_error(exit_code: u8, message: Str) -> u8 {
  io.report(exit_code, "interlock: {system.unquoted_line(message)}")
}

fn main() -> u8 {
  options = cli.read<Options>("interlock") catch e { return cli.report(e) }
  drawing = read_sketch(options.sketch) catch e {
    return match e {
      BadSketch(problem) => report_error(1, problem.message)
      io.Error(problem) => report_error(2, "{problem}")
    }
  }

  schemes = Scheme.all.filter(scheme => options.schemes.is_empty() or options.schemes.has(scheme))
  best = candidate.rank(search.candidates(Track(drawing), schemes, options.effort), options.top)
  if best.is_empty() {
    return report_error(1, "every tile that was tried crosses itself")
  }

  for index, each_best in best {
    Console.print("{index + 1}. {each_best.tile.scheme().name} {each_best.percent()}")
  }

  0
}
