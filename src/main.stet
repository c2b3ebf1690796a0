// interlock [options] SKETCH
//
// Exits with 1 if the drawing can't be made of the sketch, with 2 for a wrong option or an
// unreadable file, and with 3 if the drawing couldn't be written.
must terminate

import cli
import io
import system
import ./artwork { Artwork }
import ./candidate
import ./covering { TooManyCopies }
import ./cut { Cut }
import ./drawing { ReportLine }
import ./lengths { Kerf, Length, PageSize }
import ./palette { Color, Fills, Inks }
import ./point_list
import ./request { Count, Request }
import ./scheme { Scheme }
import ./search { Effort }
import ./sheet
import ./sketch { BadSketch, Sketch }
import ./svg_sketch
import ./track { Track }

// The only file that's written is one that was found not to be the file that was read.
claim never uses files except [io.read, io.is_same_file, io.save_or_print]

claim before io.save_or_print(out, _) {
  if out is some(saved) {
    every io.read(sketch, _) returned _ { io.is_same_file(sketch, saved) returned false }
  }
}

// Bends a sketched animal into a tile that covers the page.
data Options {
  sketch: cli.File,  // an SVG file or a list of points
  out: cli.File?,  // where to save the SVG, which is otherwise printed
  top: Count = 4,  // how many tiles to show
  schemes: List<Scheme>,  // try only this scheme, and any others that are named
  effort: Effort = :normal,  // how hard to look
  colors: Fills,  // fill the copies with this color, and two others that are named
  ink: Color = palette.usual_ink,  // the color of outlines and details
  draw: DrawingKind = :sheet,  // a sheet of the best tiles, or artwork of one of them
  pick: Count?,  // which tile of the ranking the artwork has (1 by default)
  size: Length?,  // the tile's width or height, whichever is greater (40 by default)
  page: PageSize?,  // the size of a page, in millimeters (210x297 by default)
  kerf: Kerf?,  // the width of the strip that cutting a tile takes away (0 by default)
}
  where draw is not :sheet or kerf is none, "--kerf is for artwork, and not for the sheet",
    draw is not :sheet or (pick is none and size is none and page is none),
    "--pick, --size and --page are for artwork, and not for the sheet"

type DrawingKind = sheet | page | repeat | tile

const default_size = Length { mm: 40 }
const default_page = PageSize { width: Length { mm: 210 }, height: Length { mm: 297 } }

fn Options.request(self) -> Request {
  (pick, size) = (@pick else 1, @size else default_size)
  match @draw {
    :sheet => :sheet(@top)
    :page => :artwork(pick, size, :page(@page else default_page))
    :repeat => :artwork(pick, size, :repeat)
    :tile => :artwork(pick, size, :tile(@kerf else lengths.no_kerf))
  }
}

fn Options.inks(self) -> Inks { Inks { lines: @ink, fills: @colors } }

Options is cli.Cli {
  sketch as "SKETCH",
  out as "-o --out",
  top as "-n --top",
  schemes as "--scheme",
  effort as "--effort",
  colors as "--color COLOR",
  ink as "--ink COLOR",
  draw as "--draw",
  size as "--size MM",
  page as "--page WIDTHxHEIGHT",
  kerf as "--kerf MM"
}

fn read_sketch(file: cli.File) -> Sketch {
  bytes = io.read(file.path())
  text = bytes.utf8() else fail BadSketch { message: "the sketch isn't UTF-8 text" }
  source = text.trim_prefix("\u{feff}")
  is_svg = source.trim_start().starts_with("<")
  Sketch(if is_svg { svg_sketch.read(source) } else { point_list.read(source) })
}

fn would_overwrite_sketch(options: Options) -> Bool {
  out = options.out else return false
  io.is_same_file(options.sketch.path(), out.path())
}

type Failure = would_overwrite | write_failed(Text)

fn run(options: Options) {
  claim before io.save_or_print(_, _) { would_overwrite_sketch returned false }

  // What's drawn is the ranking of all that the search put forward, at the effort that was named.
  claim before search.candidates(_, _, effort) { effort == options.effort }
  claim before candidate.rank(tried, count) {
    count == (if options.draw is :sheet { options.top } else { options.pick else 1 })
      and any search.candidates(_, _, _) returned found { identical(found, tried) }
  }

  claim before sheet.draw(_, shown, _) {
    any candidate.rank(_, _) returned ranked { identical(ranked, shown) }
  }

  // Artwork is of the tile at the rank that was picked, at the size that was asked for.
  claim before Artwork.new(_, found, size, _) {
    identical(size, options.size else default_size) and any candidate.rank(_, _) returned ranked {
      ranked.size == (options.pick else 1) and identical(found, ranked[ranked.size - 1])
    }
  }

  // A cut is moved only for a tile, and by the kerf that was asked for.
  claim before Cut.new(_, kerf, _) {
    options.draw is :tile and options.kerf is some(asked) and identical(kerf, asked)
  }

  // Wood that's left deeper than both the kerf and 0.1 mm is always warned of, and no other is.
  claim if succeeds {
    after Cut.new(_, kerf, _) returned made {
      if made.depth > kerf.mm and made.depth > 0.1 {
        any print_line(line) returned _ {
          line is :deep_wood(depth) and identical(depth, made.depth)
        }
      }
    }
  }

  claim before print_line(line) {
    if line is :deep_wood(depth) {
      depth > 0.1
        and any Cut.new(_, kerf, _) returned made {
          identical(depth, made.depth) and depth > kerf.mm
        }
    }
  }

  // Nothing is written unless the whole drawing has been made.
  claim before io.save_or_print(_, _) { Request.draw returned _ }

  // Neither the time nor chance has a say in the drawing.
  claim never uses Clock
  claim never uses Random

  if would_overwrite_sketch(options) { fail Failure.would_overwrite }

  sketch = read_sketch(options.sketch)
  schemes = Scheme.all.filter(scheme => options.schemes.is_empty() or options.schemes.has(scheme))
  tried = search.candidates(Track(sketch), schemes, options.effort)
  drawing = options.request().draw(sketch, tried, options.inks())
  io.save_or_print(options.out?.path(), add => add(drawing.svg)) catch e {
    fail Failure.write_failed("{e}")
  }

  // A warning is the report's last line.
  prove every Cut.new(_, kerf, _) returned made {
    if made.depth > kerf.mm and made.depth > 0.1 {
      drawing.report.size > 0
        and identical(drawing.report[drawing.report.size - 1], :deep_wood(made.depth))
    }
  }

  print_report(drawing.report)
}

fn print_report(report: [ReportLine]) {
  claim every line in report {
    any print_line(printed) returned _ { identical(printed, line) }
  }

  for line in report { print_line(line) }
}

fn print_line(line: ReportLine) { io.print_error(line.words()) }

fn report_error(exit_code: u8, message: Str) -> u8 {
  io.report(exit_code, "interlock: {system.unquoted_line(message)}")
}

fn main() -> u8 {
  options = cli.read<Options>("interlock") catch e { return cli.report(e) }
  run(options) catch e {
    return match e {
      BadSketch(problem) => report_error(1, problem.message)
      TooManyCopies(limit) =>
        report_error(1, "that takes too many copies: more than {limit.most.with_commas()}")
      io.Error(problem) => report_error(2, "{problem}")
      Failure(:would_overwrite) => report_error(2, "--out would overwrite the sketch")
      Failure(:write_failed(message)) => report_error(3, message)
    }
  }

  0
}
