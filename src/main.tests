// These tests run the real main on a simulated machine.
import server/scenarios { CommandResult, read_file, run_command, write_file }
import /test/helpers/gaps
import /test/helpers/written_artwork
import /test/helpers/written_sheet

const kite = "0 0\n4 -2\n10 0\n4 3\n"
const dumbbell = "0 0\n1 1\n50 1\n51 0\n51 2\n50 1\n1 1\n0 2\n"
const briefly = "--effort quick --scheme half-turn -n 1"

fn with_tool(scene: fn()) {
  scenarios.run(main, autostart: false, files: [("kite", kite)], scene)
}

test "the drawing is printed or saved, and the ranking goes to standard error" with scenarios {
  with_tool(() => {
    printed = run_command("kite {briefly}")
    expect printed.exit_code == 0 and printed.stdout.starts_with("<svg ")
    expect printed.stderr.starts_with("1. half-turn        0.") and printed.stderr.lines().size == 1
    expect run_command("kite {briefly} -o out.svg") == CommandResult { stderr: printed.stderr }
    expect read_file("out.svg") == printed.stdout
  })
}

test "the ranking that's printed is the drawing's, of the schemes that were named" with scenarios {
  with_tool(() => {
    write_file("bat", bat(1, 0))
    printed = run_command("bat --effort quick --scheme slide --scheme third-turn -n 3")
    captions = printed.stdout.lines().filter(line => line.contains(" from the sketch"))
    expect captions.size == 3 and printed.stderr.lines().size == 3
    for index, line in printed.stderr.lines() {
      [place, name, percent] = line.words().list() else panic("a line has three words")
      expect place == "{index + 1}." and name is "slide" | "third-turn"
      expect captions[index].contains(">{name} · ") and captions[index].contains(" · {percent} ")
    }
  })
}

test "a sketch gives the same drawing as points and as SVG" with scenarios {
  with_tool(() => {
    write_file("kite.svg", "\u{feff}\n<svg><path d='M0 0l4-2 6 2-6 3z'/></svg>")
    expect run_command("kite.svg {briefly}") == run_command("kite {briefly}")
  })
}

// The bat's wing tips are equally far from its center, so its last bits could choose between them.
fn bat(scale: F64, shift: F64) -> Text {
  right = [
    (0, -12),
    (8, -22),
    (10, -8),
    (36, -22),
    (64, -6),
    (48, 0),
    (42, 14),
    (26, 8),
    (14, 20),
    (0, 26),
  ]
  left = right[1..9].reversed().map(((x, y)) => (-x, y))
  (right[..] + left).map(((x, y)) => "{F64(x) * scale + shift} {F64(y) * scale + shift}\n").join("")
}

test "a symmetric sketch gives the same drawing at any size and place" with scenarios {
  with_tool(() => {
    write_file("bat", bat(1, 0))
    write_file("moved", bat(each(0.1, 1.0 / 3.0, 700.0), each(10.0, -0.3)))
    drawn = run_command("bat {briefly}")
    expect drawn.exit_code == 0 and run_command("moved {briefly}") == drawn
  })
}

test "the sketch is never overwritten" with scenarios {
  with_tool(() => {
    expect run_command("kite -o ./kite")
      == CommandResult { exit_code: 2, stderr: "interlock: --out would overwrite the sketch\n" }
    expect read_file("kite") == kite
  })
}

test "each kind of failure has its message and exit code" with scenarios {
  with_tool(() => {
    write_file("line", "0 0\n1 1\n2 2\n")
    expect run_command("line")
      == CommandResult { exit_code: 1, stderr: "interlock: the outline encloses no area\n" }
    write_file("dumbbell", dumbbell)
    expect run_command("dumbbell {briefly}") == CommandResult {
      exit_code: 1,
      stderr: "interlock: every tile that was tried crosses itself\n",
    }

    write_file("photo", [u8(0xff), 0xd8])
    expect run_command("photo")
      == CommandResult { exit_code: 1, stderr: "interlock: the sketch isn't UTF-8 text\n" }
    expect run_command("x")
      == CommandResult { exit_code: 2, stderr: "interlock: \"x\": no such file or folder\n" }
    expect run_command("kite -n 0").exit_code == 2
    expect run_command("kite {briefly} -o nowhere/out.svg").exit_code == 3
  })
}

const cut_short = """
  <svg xmlns="http://www.w3.org/2000/svg" viewBox="0 0 400 320" fill="none" stroke="#333" stroke-linecap="round">
  <path d="M30 160 L150 90 L290 140 L370 90 V230 L290 180 L150 230 Z"/>
  <path d="M80 150 h8 v8 h-8 Z"/>
  <path d="M270 120 V200"/>
  <path d="M150 160 h0"/>
  <path d="M200 160 Z"/>

  """

test "a run that fails writes no file, and leaves the sketch as it was" with scenarios {
  (text, options, exit_code, words) = each(
    (kite, "-o ./sketch", 2, "would overwrite the sketch"),
    (kite, "--effort quick --scheme slide -o nowhere/out.svg", 3, "no such file or folder"),
    ("# a kite\n0,0\n4 -2\n10\n4 3\n", "-o out.svg", 1, "line 4: expected two numbers, x and y"),
    (cut_short, "-o out.svg", 1, "the file ends before its </svg>"),
    (
      dumbbell,
      "--effort quick --scheme half-turn --draw tile -o out.svg",
      1,
      "only 0 tiles, since every tile that was tried crosses itself",
    ),
  )
  with_tool(() => {
    write_file("sketch", text)
    failed = run_command("sketch {options}")
    expect Int(failed.exit_code) == exit_code and failed.stderr.contains(words)
    expect failed.stdout == "" and read_file("sketch") == text
    expect read_file("out.svg") is none and read_file("nowhere/out.svg") is none
  })
}

test "a figure eight that's traced over and over is drawn as if it were traced once"
    with scenarios {
  with_tool(() => {
    lap = "0 0\n1 1\n1 0\n0 1\n"
    write_file("once", lap)
    write_file("eight", lap.repeat(1440) + "0 0\n1 1\n1 0\n0 1.00000001\n")
    (once, eight) = (run_command("once {briefly}"), run_command("eight {briefly}"))
    expect eight.exit_code == 0 and eight.stderr == once.stderr
  })
}

test "an SVG file that's cut short is refused" with scenarios {
  with_tool(() => {
    write_file("cut.svg", "<svg><circle cx='3' r='0.2'/><path d='M0 0l4-2 6")
    expect run_command("cut.svg {briefly}")
      == CommandResult { exit_code: 1, stderr: "interlock: the file ends before its </svg>\n" }
  })
}

test "an eye in a list of points is filled if it ends where it began" with scenarios {
  with_tool(() => {
    write_file("eyed", kite + "\n3 0\n3.5 0\n3.5 0.5\n3 0.5\n3 0\n")
    expect run_command("eyed {briefly}").stdout.count("Z' fill='#22303c'") == 3
  })
}

const fish: Str = embed "../examples/fish.svg"

test "a frame that can't be seen leaves the fish's drawing as it is" with scenarios {
  frame = each(
    `<path d="M0 0h400v320H0z" fill="none" stroke="none"/>`,
    `<style>.box { stroke: none }</style><path class="box" d="M0 0h400v320H0z"/>`,
    `<g opacity="0"><path d="M5 5h390v310H5z" fill="red"/></g>`,
  )
  with_tool(() => {
    write_file("fish", fish)
    write_file("framed", fish.replace("<circle", frame + "<circle"))
    drawn = run_command("fish {briefly}")
    expect drawn.exit_code == 0 and run_command("framed {briefly}") == drawn
  })
}

test "a sketch that paints nothing at all is still tiled" with scenarios {
  with_tool(() => {
    write_file("unpainted", "<svg fill='none'><path d='M0 0l4-2 6 2-6 3z'/></svg>")
    expect run_command("unpainted {briefly}") == run_command("kite {briefly}")
  })
}

const three_colors = "--color '#102A43' --color '#f0b429' --color '#ffffff'"

test "given colors change the sheet's fields, and nothing else" with scenarios {
  with_tool(() => {
    write_file("eyed", kite + "\n3 0\n3.5 0\n3.5 0.5\n3 0.5\n3 0\n")
    command = "eyed --effort quick --scheme {each("slide", "quarter-turn", "sixth-turn")} -n 1"
    usual = run_command(command).stdout
    inked = run_command("{command} {three_colors} --ink '#C00000'").stdout
    (before, some(field)) = inked.cut_text(`<g id="tile1"`) else panic("it has a field")
    expect usual.starts_with(before)

    fills = field.lines().filter(line => line.starts_with("<use")).map(line => line.cut_last('#').1)
    expect Set.of(fills.filter_map(fill => fill?.first_bytes(6)))
      == Set.of(["102a43", "f0b429", "ffffff"])
    expect not field.contains("#22303c") and field.contains("Z' fill='#c00000'")
  })
}

test "colors have to be well formed, and three different ones" with scenarios {
  with_tool(() => {
    for colors in [
      "aa0000",
      "aa0000 00aa00",
      "aa0000 00aa00 AA0000",
      "aa0000 00aa00 0000aa ffffff",
      "aa0000 00aa00 0000aa aa0000",
    ] {
      refused = run_command("kite {colors.words().map(rgb => "--color '#{rgb}'").join(" ")}")
      expect refused.exit_code == 2 and refused.stderr.contains("three different")
    }

    for option in [
      "--ink red",
      "--ink '#123'",
      "--color '#aa0000' --color '#00aa00' --color blue",
    ] {
      refused = run_command("kite {option}")
      expect refused.exit_code == 2 and refused.stderr.contains("#rrggbb")
    }
  })
}

const two_schemes = "--effort quick --scheme slide --scheme third-turn"

test "the tile that's picked is the sheet's at that rank, whatever -n is" with scenarios {
  with_tool(() => {
    write_file("bat", bat(1, 0))
    shown = run_command("bat {two_schemes} -n 3")
    for index, row in written_sheet.rows(shown.stdout) {
      taken = run_command("bat {two_schemes} --draw tile --pick {index + 1} -n 2 --size 62.5")
      expect taken.exit_code == 0 and taken.stderr == "{shown.stderr.lines()[index]}\n"
      expect written_artwork.read(taken.stdout).gap_from(row, 62.5) < 0.03
    }
  })
}

test "artwork is of the first tile, at 40 mm, and is printed or saved" with scenarios {
  with_tool(() => {
    printed = run_command("kite {briefly} --draw tile")
    expect run_command(
      "kite {briefly} --draw tile --pick 1 --size 40 --page 5x5 {three_colors} -o out.svg"
    ) == CommandResult { stderr: printed.stderr }
    expect read_file("out.svg") == printed.stdout
    expect run_command("kite {briefly} --draw sheet") == run_command("kite {briefly}")
  })
}

// Runs a command that has to fail with these words, and leave its output file alone.
fn expect_refusal(command: Str, exit_code: u8, words: Str) {
  write_file("out.svg", "as it was")
  refused = run_command("{command} -o out.svg")
  expect refused.exit_code == exit_code and refused.stderr.contains(words)
  expect refused.stdout == "" and read_file("out.svg") == "as it was"
}

test "a pick past the end of the ranking says how many tiles there are" with scenarios {
  with_tool(() => {
    write_file("fish", fish)
    expect_refusal(
      "fish --scheme sixth-turn --effort quick --draw tile --pick 3",
      1,
      "only 2 tiles",
    )
    write_file("dumbbell", dumbbell)
    expect_refusal("dumbbell {briefly} --draw tile", 1, "only 0 tiles, since every tile")
  })
}

test "wrong options for artwork are refused" with scenarios {
  with_tool(() => {
    expect_refusal("kite --pick 1", 2, "not for the sheet")
    expect_refusal("kite --draw sheet --size 40", 2, "not for the sheet")
    expect_refusal("kite --page 210x297", 2, "not for the sheet")
    expect_refusal("kite --draw tile --page 210x10001", 2, "from 1 to 10000")
    expect_refusal("kite --draw tile --pick 0", 2, "--pick")
    expect_refusal("kite --draw tile --size 0.5", 2, "from 1 to 10000")
    expect_refusal("kite --draw tile --color '#aa0000'", 2, "three different")
    expect_refusal("kite --draw poster", 2, "--draw")
  })
}

test "a page is A4 unless it's given a size, and has the inks that were named" with scenarios {
  with_tool(() => {
    printed = run_command("kite {briefly} --draw page {three_colors} --ink '#000000'")
    expect printed.stderr == run_command("kite {briefly}").stderr
    expect printed.stdout.contains(` width="210mm" height="297mm" viewBox="0 0 210 297"`)
    expect written_artwork.read(printed.stdout).fills() == Set.of(["#102a43", "#f0b429", "#ffffff"])
    expect printed.stdout.contains(`stroke="#000000"`) and not printed.stdout.contains("#22303c")

    small = written_artwork.read(
      run_command("kite {briefly} --draw page --page 10x12.5 --size 500").stdout
    )
    expect small.size.x == 10.0 and small.size.y == 12.5 and small.copies.size == 1
  })
}

test "a page of too many copies is refused" with scenarios {
  set_time_limit(120s)
  with_tool(
    () => expect_refusal("kite {briefly} --draw page --page 10000x10000 --size 1", 1, "too many")
  )
}

test "a repeat's tiles and size go to standard error, after its line of the ranking"
    with scenarios {
  with_tool(() => {
    write_file("fish", fish)
    command = "fish --scheme sixth-turn --effort quick"
    printed = run_command("{command} --draw repeat {three_colors} --ink '#000000' --page 5x5")
    written = written_artwork.read(printed.stdout)
    measures = "{written.size.x.to_fixed(2)} x {written.size.y.to_fixed(2)} mm"
    expect printed.stderr
      == "{run_command("{command} -n 1").stderr}repeat of 36 tiles, {measures}\n"
    expect written.fills() == Set.of(["#102a43", "#f0b429", "#ffffff"])
    expect written.page_fault() is none and written.seam_fault() is none
  })
}

const brick = "0 0\n30 0\n30 20\n0 20\n"

test "with a kerf, the cut's size goes to standard error, after its line of the ranking"
    with scenarios {
  with_tool(() => {
    write_file("brick", brick)

    // At quick effort, the tile comes to 90 x 59.98 mm.
    command = "brick {briefly} --draw tile --size 90"
    printed = run_command("{command} --kerf 0.2")
    expect printed.exit_code == 0
    expect printed.stderr == "{run_command(command).stderr}cut of 90.20 x 60.18 mm\n"

    size = written_artwork.read(printed.stdout).size
    expect (size.x - 100.2).abs() < 1e-3 and (size.y - 70.18).abs() < 1e-3
  })
}

test "a kerf of 0 changes nothing, and nor does any kerf on a page or a repeat" with scenarios {
  (kind, kerf) = each(("tile", "0"), ("tile", "0.000"), ("page", "10"), ("repeat", "0.2"))
  with_tool(() => {
    plain = run_command("kite {briefly} --draw {kind}")
    expect plain.exit_code == 0
    expect run_command("kite {briefly} --draw {kind} --kerf {kerf}") == plain
  })
}

test "a wrong kerf is refused, and so is any kerf for the sheet" with scenarios {
  with_tool(() => {
    for kind in ["tile", "page", "repeat"] {
      for kerf in ["10.01", "-0.2", "0.2mm", "''"] {
        expect_refusal("kite --draw {kind} --kerf {kerf}", 2, "kerf")
      }
    }

    expect_refusal("kite --kerf 0.2", 2, "kerf")
    expect_refusal("kite --draw sheet --kerf 0", 2, "kerf")
    expect_refusal("kite --size 90 --kerf 0.2", 2, "kerf")
  })
}

test "an eye that's one tap of the pen is a dot on the tile, as a very short line is"
    with scenarios {
  with_tool(() => {
    eye = `<circle cx="84" cy="146" r="8" fill="#333"/>`
    pen = `stroke-width="16" stroke-linecap="round"`
    write_file("tapped", fish.replace(eye, "<path d='M84 146 h0' {pen}/>"))
    write_file("short", fish.replace(eye, "<path d='M84 146 h.01' {pen}/>"))
    [tapped, short] = ["tapped", "short"][..].map(name => {
      written_artwork.read(run_command("{name} {briefly} --draw tile --size 200").stdout).details
    }) else panic("there are two")

    expect tapped.size == 12 and short.size == 12 and tapped[1..] == short[1..]
    expect tapped[0] == [short[0][0], short[0][0]]
  })
}

type Millimeters = Int where 1 <= it <= 8
type Tenths = Int where 1 <= it <= 100

// A jigsaw piece, with a knob on top and a socket for one below. Its stripe says where it lies.
fn jigsaw(neck: Millimeters, head: Millimeters) -> Text {
  knob = [
    (-neck, 0),
    (-neck, 3),
    (-head, 3),
    (-head, 9),
    (head, 9),
    (head, 3),
    (neck, 3),
    (neck, 0),
  ]
  top = knob[..].map(((x, y)) => "{x} {-y}\n").join("")
  bottom = knob.reversed().map(((x, y)) => "{x} {30 - y}\n").join("")
  "-15 0\n{top}15 0\n15 30\n{bottom}-15 30\n\n-1 10\n1 10\n"
}

test "a warning gives the depth of any wood that's deeper than both the kerf and 0.1 mm" (
  neck: Millimeters,
  head: Millimeters,
  tenths: Tenths,
) with scenarios {
  set_time_limit(120s)
  (size, kerf) = each((39.0, F64(tenths) / 10.0), (1.0, F64(tenths) / 500.0))
  with_tool(() => {
    write_file("jigsaw", jigsaw(neck, head))
    command = "jigsaw --effort quick --scheme slide --draw tile --size {size}"
    printed = run_command("{command} --kerf {kerf}")
    (plain, moved) =
      (written_artwork.read(run_command(command).stdout), written_artwork.read(printed.stdout))
    piece = plain.ring.map(at => at + moved.details[0][0] - plain.details[0][0])
    (depth, allowed) = (gaps.depth(moved.ring, piece, kerf, slack: 0.004), max(kerf, 0.1))
    expect printed.exit_code == 0
    match printed.stderr.lines()[2..] {
      [] => expect depth <= allowed + 1e-5
      [warning] => {
        number = warning.trim_prefix("warning: the cut leaves wood ").trim_suffix(" mm deep")
        said = number.to_float() else panic("it's a number")
        expect warning == "warning: the cut leaves wood {said.to_fixed(2)} mm deep"
        expect (said - depth).abs() <= 0.01 and depth + 0.004 > allowed
      }
      else => panic("there's at most one warning")
    }
  })
}

const guided = """
  <circle class="guide" cx="200" cy="160" r="150"/>
  <path d="M30 160 L150 90 L290 140 L370 90 V230 L290 180 L150 230 Z"/>
  """

test "a guide circle that a style sheet hides isn't tiled" with scenarios {
  (space, rule) = (`"http://www.w3.org/2000/svg" viewBox="0 0 400 320"`, `.guide { display: none }`)
  about = "<metadata><p>A fish</p></metadata>"
  file = each(
    "<s:svg xmlns:s={space}><s:style><![CDATA[ {rule} ]]></s:style>{guided.replace("<", "<s:")}</s:svg>",
    "<svg xmlns={space}>{about}<style><![CDATA[ {rule} ]]></style>{guided}</svg>",
    "<svg xmlns={space}><style><![CDATA[<!-- {rule} -->]]></style>{guided}</svg>",
    "<svg xmlns={space}>{about}<title/><style> {rule} </style>{guided}</svg>",
  )
  with_tool(() => {
    write_file("guide.svg", file)
    write_file("fish.svg", "<svg>{guided.lines()[1]}</svg>")
    drawn = run_command("fish.svg {briefly}")
    expect drawn.exit_code == 0 and run_command("guide.svg {briefly}") == drawn
  })
}
