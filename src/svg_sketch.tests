import ./sketch { Sketch }

test "shapes are read, apart from backgrounds, definitions and hidden layers" {
  source = """
    <?xml version="1.0"?>
    <svg xmlns="http://www.w3.org/2000/svg"><title>Fish</title><!-- <path d="M0 0h9"/> -->
      <sodipodi:namedview id="base"><inkscape:grid/></sodipodi:namedview>
      <rect width="99" height="99"/>
      <defs><clipPath><path d="M0 0h9v9z"/></clipPath></defs>
      <g style="opacity:1; display: none"><g><path d="M0 0h9"/></g></g>
      <path display="none" d="M0 0h9"></path>
      <polygon points="0,0 4,0 0,3"/>
      <line x2="1px" y2="2"/>
    </svg>
    """
  expect read(source) == [
    Stroke { points: [point(0, 0), point(4, 0), point(0, 3)], is_closed: true },
    Stroke { points: [point(0, 0), point(1, 2)] },
  ]
}

test "a group's transform applies after its child's, and ends with the group" {
  line = `<polyline points="1 1" transform="translate(1) scale(2, 3)"/>`
  strokes = read(`<svg><g transform="matrix(0 1 1 0 10 20)">` + line + "</g>" + line + "</svg>")
  expect strokes.map(stroke => stroke.points[0]) == [point(13, 23), point(3, 3)]
}

test "turns and skews go the way that SVG says" {
  cases = [
    ("rotate(90)", point(-2, 1)),
    ("rotate(90 1 1)", point(0, 1)),
    ("skewX(45)", point(3, 2)),
    ("skewY(45)", point(1, 3)),
  ]
  for (text, expected) in cases {
    expect (read_transform(text).apply(point(1, 2)) - expected).length() < 1e-9
  }
}

test "an ellipse has its center and both its radii" {
  bounds = plane.Bounds.around(read(`<svg><ellipse cx="5" cy="6" rx="2" ry="1"/></svg>`)[0].points)
  expect bounds == plane.Bounds { low: point(3, 5), high: point(7, 7) }
}

test "a shape's lengths may have units" {
  expect read(`<svg><circle cx="6pc" r="2.54cm"/></svg>`)
    == read(`<svg><circle cx="96" r="96"/></svg>`)
}

test "a mistake names its element" {
  expect read(`<svg><circle r="5%"/></svg>`) fails BadSketch {
    message: `in <circle>: expected a number for r, but found "5%"`,
  }

  expect read(`<svg><g transform="spin(3)"/></svg>`) fails BadSketch {
    message: `in <g>: expected a transform, but found "spin(3"`,
  }

  expect read(`<svg><polygon points="1 2 3"/></svg>`) fails BadSketch {
    message: "in <polygon>: the last point has no y",
  }
}

// A heart with round lobes, and an eye. Its numbers are scaled, and it starts at `shift`.
fn heart(scale: F64, shift: F64) -> Sketch {
  (a, b, c) = (scale, 2.0 * scale, 3.0 * scale)
  Sketch(read("""
    <svg><path d="M{shift} {shift} a{a} {a} 0 0 1 {b} 0 a{a} {a} 0 0 1 {b} 0 c0 {a} {-a} {b} {-b} {c} q{-b} {-a} {-b} {-c}z"/>
    <circle cx="{shift + a}" cy="{shift}" r="{a / 8.0}"/></svg>
    """))
}

test "curves and arcs give the same Sketch at any size and place" (size: u16, shift: i16) {
  scale = (F64(size) + 1.0) / 300.0
  expect heart(scale, F64(shift) / 30.0 * scale) == heart(1, 0)
}

test "a half circle isn't bent by the last bits of its ends" {
  scale = 1.0 / 300.0
  expect heart(scale, -16_691.0 / 30.0 * scale) == heart(1, 0)
}

const fish: Str = embed "../examples/fish.svg"

test "a file that's cut anywhere never gives just some of its strokes" {
  source = each(fish, "<svg><svg><line x2='1'/></svg><g><line y2='1'/></g></svg>")
  for size in 0..source.size {
    strokes = read(source[..size]) catch BadSketch(_) { continue }
    expect strokes.is_empty() or strokes == read(source)
  }
}

test "an outline that's written as <svg:path> is read" {
  source = """
    <svg xmlns="http://www.w3.org/2000/svg" xmlns:svg="http://www.w3.org/2000/svg">
    <svg:path d="M0 0h9v9z"/><circle r="1"/></svg>
    """
  expect read(source).size == 2
}

test "a prefix changes nothing if it's SVG's, and otherwise makes the elements another language's" {
  prefix = each("svg", "ns0", "S")
  prefixed = fish
    .replace("<", "<{prefix}:")
    .replace("<{prefix}:/", "</{prefix}:")
    .replace("xmlns=", "xmlns:{prefix}=")
  expect read(prefixed) == read(fish)
  expect read(prefixed.replace("2000/svg", "1998/Math/MathML")) == []
  expect read(prefixed[..prefixed.size - 9]) fails BadSketch { .. }
}

test "a layer that's hidden by its class, as Illustrator saves it, is ignored" {
  source = """
    <svg xmlns="http://www.w3.org/2000/svg"><style type="text/css">
      .st0\{display:none;}
      .st1\{display:inline;fill:none;stroke:#000000;}
    </style>
    <g id="guides" class="st0"><circle class="st1" r="90"/></g>
    <polygon class="st1" points="0,0 4,0 0,3"/></svg>
    """
  expect read(source).size == 1
}

// Whether a line in a group is read, given a style sheet and the attributes of each.
fn is_read(css: Str, group: Str, line: Str) -> Bool {
  read("<svg><g {group}><line x2='1' {line}/></g><style>{css}</style></svg>").size == 1
}

// These are the answers that a browser gives.
test is_read {
  "", "", ""                                         => true
  "", "", `display="none"`                           => false
  "", `display=" none "`, `display="inline"`         => false
  "", "", `style="fill:red;&#10;&#9;display : none"` => false
  "", "", `style="DISPLAY:None !important"`          => false
  "", "", `style="/* off */display:none"`            => false
  "", "", `style="font-family:'a;display:none;'"`    => true
  "", "", `style="display:none;display:inline"`      => true
  "", `display="none" style="display:inline"`, ""    => true
  `.a{display:none}`, `class="b a"`, ""              => false
  `.a{display:none}`, `class="aa A"`, ""             => true
  `.b,.a{display:none}`, "", `class="a"`             => false
  `#a{display:none}`, `id="a"`, ""                   => false
  `line{display:none}`, "", `display="inline"`       => false
  `path.a{display:none}`, "", `class="a"`            => true
  `.a.b{display:none}`, "", `class="a"`              => true
  `.b .a{display:none}`, "", `class="a"`             => true
  `.a{display:none}.b{display:inline}`, "", `class="b a"` => true
  `#a{display:none}.b{display:inline}`, "", `id="a" class="b"` => false
  `.a{display:none}`, "", `class="a" style="display:inline"` => true
  `.a{display:none!important}`, "", `class="a" style="display:inline"` => false
  `<![CDATA[/* } */ .a{display:none}]]>`, "", `class="a"` => false
  `@charset "x"; .a{display:none}`, "", `class="a"`  => false
  `@media print{.b{fill:red}.a{display:none}}`, "", `class="a"` => true
  `@font-face{src:url(a;b)}.a{display:none}`, "", `class="a"` => false
  "", `visibility="hidden"`, ""                      => false
  `.a{visibility:collapse}`, "", `class="a"`         => false
  "", `visibility="hidden"`, `visibility="visible"`  => true
  "", `visibility="hidden"`, `visibility="inherit"`  => false
}

test "a style sheet that's only for printing hides nothing" {
  expect read(`<svg><style media="print">line{display:none}</style><line/></svg>`).size == 1
}

test "an eye that's pasted in as an <svg> of its own is read at its place and size" {
  eye = `<svg x="20" y="10" width="6" height="6" viewBox="0 0 600 600"><line x2="600"/></svg>`
  expect read("<svg>{eye}</svg>") == [Stroke { points: [point(20, 10), point(26, 10)] }]
}

// Where an inner <svg> with these attributes puts its point (1, 2), on a page that's 200 by 100.
fn placed(attributes: Str) -> Text {
  page = each("viewBox='0 0 200 100' width='9cm'", "width='200' height='100'")
  at = read("<svg {page}><svg {attributes}><line x1='1' y1='2'/></svg></svg>")[0].points[0]
  "{at.x.round_to(2)} {at.y.round_to(2)}"
}

// These are the answers that a browser gives.
test placed {
  ""                           => "1 2"
  `x="5" y="-7"`               => "6 -5"
  `viewBox="0 0 200 100"`      => "1 2"
  `viewBox="0 0 20 10"`        => "10 20"
  `x="10%" y="10%" width="50%" viewBox="0 0 10 10"` => "30 30"
  `width="40" height="20" viewBox="10 20 10 10"` => "-8 -36"
  `width="20" height="40" viewBox="0,0,10,10"` => "2 14"
  `width="40" height="20" viewBox="0 0 10 10" preserveAspectRatio="none"` => "4 4"
  `width="40" height="20" viewBox="0 0 10 10" preserveAspectRatio="xMaxYMin"` => "22 4"
  `width="40" height="20" viewBox="0 0 10 10" preserveAspectRatio="xMinYMax slice"` => "4 -12"
  `width="1in" height="72pt" viewBox="0 0 1 1"` => "96 192"
  `width="25.4mm" height="100px" viewBox="0 0 2 2"` => "48 98"
  `x="1" transform="scale(2)"` => "4 4"
  `width="auto" height="10" viewBox="0 0 10 10"` => "96 2"
}

test "a detail is closed if it comes back to its start, however it's written" (x: i8, y: i8) {
  at = "{F64(x) / 70.0} {F64(y) / 70.0}"
  (detail, is_closed) = each(
    ("<path d='M{at} l.1 0 .2 .3z'/>", true),
    ("<path d='M{at} l.1 0 .2 .3 -.3 -.3'/>", true),
    ("<path d='M{at} a.1 .1 0 0 1 .2 0a.1 .1 0 0 1 -.2 0'/>", true),
    ("<path d='M{at} c.3 0 0 .3 0 0'/>", true),
    ("<polyline points='{at} 3 3 3 4 {at}'/>", true),
    ("<path d='M{at} l.1 0 .2 .3 -.3 -.2'/>", false),
    ("<path d='M{at} h.1 h-.1'/>", false),
  )
  expect Sketch(read("<svg><circle r='9'/>{detail}</svg>")).details[0].is_closed == is_closed
}

// Whether a shape in a group is read along with a plain one, given a style sheet and the attributes
// of the group and the shape.
fn is_painted(css: Str, group: Str, shape: Str) -> Bool {
  plain = "<circle r='1' style='fill:red'/>"
  read("<svg>{plain}<g {group}><path d='M0 0h9v9z' {shape}/></g><style>{css}</style></svg>").size
    == 2
}

// These are the answers that a browser gives.
test is_painted {
  "", "", ""                                         => true
  "", "", `fill="none"`                              => false
  "", "", `stroke="none"`                            => true
  "", "", `fill="none" stroke="red"`                 => true
  "", "", `fill=" None " stroke="NONE"`              => false
  "", "", `fill="none" stroke=""`                    => false
  "", `fill="none"`, ""                              => false
  "", `fill="none"`, `fill="white"`                  => true
  "", `fill="none"`, `fill="inherit"`                => false
  "", `fill="none"`, `style="fill:unset"`            => false
  "", `fill="none"`, `style="fill:revert"`           => false
  "", `fill="none"`, `style="fill:initial"`          => true
  "", `fill="none"`, `stroke="red" style="stroke:"`  => true
  "", `stroke="red"`, `fill="none"`                  => true
  "", `stroke="red"`, `fill="none" stroke="inherit"` => true
  "", `stroke="red"`, `style="fill:none;stroke:initial"` => false
  "", "", `fill="red" style="fill:none"`             => false
  "", "", `fill="none" style="fill:url(#a) none"`    => true
  `.a{fill:none}`, "", `class="a" fill="red"`        => false
  `.a{fill:none}`, `class="a"`, `fill="red"`         => true
  `.a{fill:none}.b{stroke:red}`, `class="b"`, `class="a"` => true
  `.a{fill:red}.b{fill:none}`, "", `class="b a"`     => false
  `#a{fill:red}path{fill:none}`, "", `id="a"`        => true
  `*{fill:none}`, "", `fill="red"`                   => false
  `g{fill:none!important}`, `style="fill:red"`, ""   => false
  "", "", `opacity="0"`                              => false
  "", "", `opacity="0.00"`                           => false
  "", "", `opacity="-1"`                             => false
  "", "", `style="opacity:0%"`                       => false
  "", "", `style="opacity:.0"`                       => false
  "", "", `opacity="0.01"`                           => true
  "", "", `opacity="0" style="opacity:1"`            => true
  "", `opacity="0"`, `opacity="1" stroke="red"`      => false
  `#a{opacity:0}`, `id="a"`, ""                      => false
}

test "only none and an opacity of 0 count as no paint" {
  shape =
    each(`fill="transparent"`, `fill-opacity="0"`, `fill="none" stroke="red" stroke-width="0"`)
  expect is_painted("", "", shape)
}

// Some of these would be refused if they could be seen.
test "no shape that paints nothing changes what's read, however it's written" {
  shape = each(
    "<path d='M0 0h400v320H0z' ATTRIBUTES/>",
    "<path d='M90 150h9v9zm20 0h9' ATTRIBUTES></path>",
    "<polygon points='0 0 900 0 0' ATTRIBUTES/>",
    "<circle r='50%' ATTRIBUTES/>",
    "<ellipse rx='1e999' ry='1' ATTRIBUTES/>",
    "<line x2='9' transform='rotate(9deg)' ATTRIBUTES/>",
  )
  added = each(
    shape.replace("ATTRIBUTES", "stroke='none'"),
    shape.replace("ATTRIBUTES", "style='fill:red;opacity:0'"),
    shape.replace("ATTRIBUTES", "id='a'") + "<style>#a\{stroke:none}</style>",
    "<a stroke='none'><svg>{shape}</svg></a>",
    "<svg opacity='0' width='1em'><g fill='red' opacity='1'>{shape}</g></svg>",
  )
  before = each("<path d=\"M30", "<circle", "</svg>")
  expect read(fish.replace(before, added + before)) == read(fish)
}

test "if no shape that's read paints anything, they all count" {
  shapes = "<path d='M0 0h9v9z' fill='none'/><g opacity='0'><circle r='1'/></g>"
  unread = each("", "<rect/>", "<path/>", "<polygon/>", "<circle r='9' visibility='hidden'/>")
  expect read("<svg>{shapes}{unread}</svg>")[..2]
    == read("<svg><path d='M0 0h9v9z'/><circle r='1'/></svg>")
}

// HTML gives most of these a meaning of its own. To XML, they're all just names.
table Element {
  p
  div
  br
  font
  title
  desc
  script
  textarea
  plaintext
  xmp
  iframe
  noscript
  math
  metadata
  foreignObject
}

// Something that a browser doesn't draw.
type Aside =
  | empty(Element)
  | around(Element, Element)
  | data_in(Element)
  | comment
  | instruction
  | sheet(Bool)

const decoy = "> </svg> <circle r='9'/> <style>line\{display:none}</style> <g>"

fn Aside.written(self) -> Text {
  match self {
    :empty(element) => "<{element.name}/>"
    :around(outer, inner) =>
      "<{outer.name}><{inner.name}>A fish</{inner.name}><{inner.name}/></{outer.name}>"
    :data_in(element) => "<{element.name}><![CDATA[{decoy}]]></{element.name}>"
    :comment => "<!--{decoy}-->"
    :instruction => "<?editor {decoy}?>"
    :sheet(is_in_comment) => if is_in_comment {
      "<style>/* to do</style>"
    } else {
      "<style>a\{fill:red</style>"
    }
  }
}

test "a style sheet hides its shape however it's written, and whatever else is in the file" (
  asides: [Aside; 4],
  prefix_is_used: Bool,
) {
  css = each(
    `.guide{display:none}`,
    `<![CDATA[.guide{display:none}]]>`,
    `<![CDATA[<!-- .guide{display:none} -->]]>`,
    `&lt;!--a{fill:red}--&gt;&#46;guide{display:none}`,
    `.gui<![CDATA[de{dis]]>play:<!-- inline -->none}`,
    `<![CDATA[a>b{content:"</style>"}]]>.guide{display:none}`,
    `<desc>line{display:none}</desc><br/>.guide{display:none}`,
  )
  [a, b, c, d] = asides[..].map(aside => aside.written()) else panic("there are four")
  (s, space) = if prefix_is_used { ("s:", "xmlns:s") } else { ("", "xmlns") }
  source = """
    <{s}svg {space}="http://www.w3.org/2000/svg">{a}{b}<{s}style>{css}</{s}style>{c}
    <{s}circle class="guide" r="5"/><{s}line x2="1"/>{d}</{s}svg>
    """
  expect read(source) == [Stroke { points: [point(0, 0), point(1, 0)] }]
  for size in source.find_or_end('>') + 1..source.size {
    expect read(source[..size]) fails BadSketch { message: "the file ends before its </svg>" }
  }
}

test "a declaration that lacks its last question mark is forgiven" {
  expect read(`<?xml version="1.0">` + fish) == read(fish)
}
