// interlock [options] SKETCH
//
// Exits with 1 if the drawing can't be made of the sketch, with 2 for a wrong option or an
// unreadable file, and with 3 if the drawing couldn't be written.
must terminate

import cli
import io
import system
import ./artwork { Artwork, Stencil, Repeat }
import ./candidate { Candidate }
import ./cut { Cut }
import ./covering { TooManyCopies }
import ./lengths { Kerf, Length, PageSize }
import ./palette { Color, Fills, Inks }
import ./plane { Point }
import ./point_list
import ./scheme { Scheme }
import ./search { Effort }
import ./sheet
import ./sketch { BadSketch, Sketch }
import ./svg_sketch
import ./track { Track }

// The only file that's written is one that was found not to be the file that was read.
claim never uses files except [io.read, io.is_same_file, io.save_or_print]

claim before io.save_or_print(out, _) {
  if out is some(saved) {
    every io.read(sketch, _) returned _ { io.is_same_file(sketch, saved) returned false }
  }
}

// Bends a sketched animal into a tile that covers the page.
data Options {
  sketch: cli.File,  // an SVG file or a list of points
  out: cli.File?,  // where to save the SVG, which is otherwise printed
  top: Count = 4,  // how many tiles to show
  schemes: List<Scheme>,  // try only this scheme, and any others that are named
  effort: Effort = :normal,  // how hard to look
  colors: Fills,  // fill the copies with this color, and two others that are named
  ink: Color = palette.usual_ink,  // the color of outlines and details
  draw: DrawingKind = :sheet,  // a sheet of the best tiles, or artwork of one of them
  pick: Count?,  // which tile of the ranking the artwork has (1 by default)
  size: Length?,  // the tile's width or height, whichever is greater (40 by default)
  page: PageSize?,  // the size of a page, in millimeters (210x297 by default)
  kerf: Kerf?,  // the width of the strip that cutting a tile takes away (0 by default)
}
  where draw is not :sheet or kerf is none, "--kerf is for artwork, and not for the sheet",
    draw is not :sheet or (pick is none and size is none and page is none),
    "--pick, --size and --page are for artwork, and not for the sheet"

type DrawingKind = sheet | page | repeat | tile

const default_size = Length { mm: 40 }
const default_page = PageSize { width: Length { mm: 210 }, height: Length { mm: 297 } }

// How far down the ranking the drawing goes.
fn Options.ranks(self) -> Count {
  if @draw is :sheet { @top } else { @pick else 1 }
}

fn Options.inks(self) -> Inks { Inks { lines: @ink, fills: @colors } }

type Count = Int where it >= 1

Options is cli.Cli {
  sketch as "SKETCH",
  out as "-o --out",
  top as "-n --top",
  schemes as "--scheme",
  effort as "--effort",
  colors as "--color COLOR",
  ink as "--ink COLOR",
  draw as "--draw",
  size as "--size MM",
  page as "--page WIDTHxHEIGHT",
  kerf as "--kerf MM"
}

fn read_sketch(file: cli.File) -> Sketch {
  bytes = io.read(file.path())
  text = bytes.utf8() else fail BadSketch { message: "the sketch isn't UTF-8 text" }
  source = text.trim_prefix("\u{feff}")
  is_svg = source.trim_start().starts_with("<")
  Sketch(if is_svg { svg_sketch.read(source) } else { point_list.read(source) })
}

fn would_overwrite_sketch(options: Options) -> Bool {
  out = options.out else return false
  io.is_same_file(options.sketch.path(), out.path())
}

type Failure = would_overwrite | write_failed(Text)

fn run(options: Options) {
  claim before io.save_or_print(_, _) { would_overwrite_sketch returned false }

  // What's drawn is the ranking of all that the search put forward, at the effort that was named.
  claim before search.candidates(_, _, effort) { effort == options.effort }
  claim before candidate.rank(tried, count) {
    count == (if options.draw is :sheet { options.top } else { options.pick else 1 })
      and any search.candidates(_, _, _) returned found { identical(found, tried) }
  }

  claim before sheet.draw(_, shown, _) {
    any candidate.rank(_, _) returned ranked { identical(ranked, shown) }
  }

  // Artwork is of the tile at the rank that was picked, at the size that was asked for.
  claim before Artwork.new(_, found, size, _) {
    identical(size, options.size else default_size) and any candidate.rank(_, _) returned ranked {
      ranked.size == (options.pick else 1) and identical(found, ranked[ranked.size - 1])
    }
  }

  // A cut is moved only for a tile, and by the kerf that was asked for.
  claim before Cut.new(_, kerf, _) {
    options.draw is :tile and options.kerf is some(asked) and identical(kerf, asked)
  }

  // Wood that's left deeper than both the kerf and 0.1 mm is always warned of, and no other is.
  claim if succeeds {
    after Cut.new(_, kerf, _) returned made {
      if made.depth > kerf.mm and made.depth > 0.1 {
        any warn_of_wood(depth) returned _ { identical(depth, made.depth) }
      }
    }
  }

  claim before warn_of_wood(depth) {
    depth > 0.1
      and any Cut.new(_, kerf, _) returned made { identical(depth, made.depth) and depth > kerf.mm }
  }

  // Nothing is written unless the whole drawing has been made.
  claim before io.save_or_print(_, _) { draw returned _ }

  // Neither the time nor chance has a say in the drawing.
  claim never uses Clock
  claim never uses Random

  if would_overwrite_sketch(options) { fail Failure.would_overwrite }

  sketch = read_sketch(options.sketch)
  schemes = Scheme.all.filter(scheme => options.schemes.is_empty() or options.schemes.has(scheme))
  best = candidate.rank(search.candidates(Track(sketch), schemes, options.effort), options.ranks())
  Output { svg, summary, deep_wood } = draw(sketch, best, options)
  io.save_or_print(options.out?.path(), add => add(svg)) catch e {
    fail Failure.write_failed("{e}")
  }

  for index, found in best {
    if options.draw is :sheet or index + 1 == options.ranks() {
      io.print_error("{index + 1}. {found.tile.scheme().option().pad_end(16)} {found.percent()}")
    }
  }

  if summary is some(line) { io.print_error(line) }
  if deep_wood is some(depth) { warn_of_wood(depth) }
}

fn warn_of_wood(depth: F64) {
  io.print_error("warning: the cut leaves wood {depth.to_fixed(2)} mm deep")
}

// `summary` follows the ranking on standard error. `deep_wood` is the depth of what a cut leaves,
// if that calls for a warning.
data Output { svg: Text, summary: Text? = none, deep_wood: F64? = none }

// Wood that's no deeper than this many millimeters gets no warning, however thin the kerf.
const harmless_depth = 0.1

const all_crossed = "every tile that was tried crosses itself"

fn draw(sketch: Sketch, best: [Candidate], options: Options) -> Output {
  match options.draw {
    :sheet => {
      if best.is_empty() { fail BadSketch { message: all_crossed } }
      Output { svg: sheet.draw(sketch, best, options.inks()) }
    }
    :page => Output { svg: picked(sketch, best, options).page(options.page else default_page) }
    :repeat => {
      Repeat { svg, tiles, size } = picked(sketch, best, options).repeat()
      Output { svg, summary: "repeat of {tiles} tiles, {measures(size)}" }
    }
    :tile => {
      art = picked(sketch, best, options)
      if options.kerf is some(kerf) and kerf.mm > 0.0 {
        Stencil { svg, size, depth } = art.stencil(kerf)
        deep_wood = if depth > kerf.mm and depth > harmless_depth { depth } else { none }
        Output { svg, summary: "cut of {measures(size)}", deep_wood }
      } else {
        Output { svg: art.tile() }
      }
    }
  }
}

fn measures(size: Point) -> Text { "{size.x.to_fixed(2)} x {size.y.to_fixed(2)} mm" }

fn picked(sketch: Sketch, best: [Candidate], options: Options) -> Artwork {
  found = best.get(options.ranks() - 1) else {
    reason = if best.is_empty() { ", since {all_crossed}" } else { "" }
    fail BadSketch {
      message: "the ranking has only {best.size.with_noun("tile", "tiles")}{reason}",
    }
  }

  Artwork(sketch, found, options.size else default_size, options.inks())
}

fn report_error(exit_code: u8, message: Str) -> u8 {
  io.report(exit_code, "interlock: {system.unquoted_line(message)}")
}

fn main() -> u8 {
  options = cli.read<Options>("interlock") catch e { return cli.report(e) }
  run(options) catch e {
    return match e {
      BadSketch(problem) => report_error(1, problem.message)
      TooManyCopies(limit) =>
        report_error(1, "that takes too many copies: more than {limit.most.with_commas()}")
      io.Error(problem) => report_error(2, "{problem}")
      Failure(:would_overwrite) => report_error(2, "--out would overwrite the sketch")
      Failure(:write_failed(message)) => report_error(3, message)
    }
  }

  0
}
