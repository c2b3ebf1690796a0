# Reviews

## 2027-01-07, at 7601a74
One bug was found.

### Bug: a detail that crosses a narrow cleft is drawn outside its tile
The input is a pig whose legs are close together, with a hoof line across each pair. Save it as pig.svg:

    <svg xmlns="http://www.w3.org/2000/svg" viewBox="0 0 400 320" fill="none" stroke="#333">
    <path d="M20 120 L90 50 H300 L360 110 V280 H292 V190 H288 V280 H220 V200 H180 V280 H122 V190 H118 V280 H60 V170 Z"/>
    <path d="M228 255 H352 M68 255 H172"/></svg>

    tmp/main pig.svg --draw tile --size 200 --pick 2
    tmp/main pig.svg -n 2

**The right answer:** each hoof line stops at the edge of one leg, and starts again on the next.
NOTES.md says "Details are cut off at the tile's edge."

**What the program did:** it joined the legs with a straight line through the open space between them,
and exited with 0. In `details`, one runs from 43.74,115.11 to 64.30,131.15. About 21 mm of it is
outside `cut`, by as much as 9 mm, so a cutter would engrave the wood beside the piece. On the sheet
and on a page, such lines are drawn across the neighboring animals.

Each of the first eight picks has the fault, by 4 to 11 mm, and `--kerf 0.2` doesn't change that. With
the hoof lines at `M225 255 H350 M70 255 H175`, they're cut off rightly.

The fish has it too. With `examples/fish.svg --draw tile --size 1000`, the lower fin's ray goes 1.4 mm
outside `cut`, between 482.11,598.14 and 488.05,610.77.

### For the owner to decide
None of these goes against README.md or NOTES.md. Each exits with 0 and no warning.

1. **Clipping and masks aren't read, and README.md's list of unread parts doesn't say so.** Add this
   belly shading to the fish, with a `<clipPath id="c">` that holds the fish's outline:
   `<ellipse cx="200" cy="260" rx="190" ry="80" fill="orange" clip-path="url(#c)"/>`. A browser shows a
   fish with an orange belly. The program tiles the whole ellipse (half-turn, 2.13%). A mask does the same.
2. **A shape that's off the page is read,** which README.md doesn't say either. Add
   `<circle cx="-400" cy="100" r="150"/>` to the fish, outside its `viewBox`, and the circle is tiled.
3. **A wide kerf can leave a piece that can't fit** (the open question in NOTES.md). A 56 mm jigsaw
   piece whose socket has a 4 mm mouth gets no socket at all with `--kerf 6`: wood is left 15 mm deep.
   The cat at `--size 90` keeps up to 1 mm with `--kerf 3.175`, and 2.9 mm with `--kerf 6`.
4. **Some shapes that can't be seen count as painted,** as README.md says, though rule 10 sounds wider.
   A frame with `fill-opacity="0"`, `stroke-opacity="0"` or `stroke-width="0"` is tiled in place of the
   fish. A `<circle r="0">` on the fish becomes a dot of ink.
5. **An outline that's placed by `<use>` is missed,** as README.md says, and one of the fish's details
   is tiled instead.

### Tried, with no fault found
- About 1,000 random tiles of every scheme, from scribbles, blocks, stars, spirals and blobs, at sizes
  from 1 to 10000 mm. Each had three kerfs from 0.0000001 to 10. A separate script measured the cut's
  distance from the tile, the margin and the reported size. It also sampled each tile's page and repeat
  for gaps and overlaps, and the repeat for seams.
- 600 random sketches that were moved and scaled, traced twice, and run at two efforts.
- 300 random paths with transforms, against Chromium's reading of them.
- About 60 odd SVG files, with comments, CDATA, style sheets, one drawing inside another and the same
  drawing twice. Files that were cut short were refused. So were a few that a browser shows, such as
  one with a circle at `cx="50%"`, each with a message.
- `-o` onto the sketch by a link, a hard link and /dev/stdin, a full disk, the program's output as its
  input, and the edges of `--kerf` and `--pick`.
- An outline of a million points (4 s), 50,000 details (11 s), every tile at thorough effort (10 s),
  slivers, and pages past the limit on copies.

## 2027-01-07, at 0fe0d20
A second look at the same code, where the review above didn't look. Three bugs were found, and none is
grave. The bug above is still open.

### Bug 1: in some SVG files the style sheet is missed, and a hidden shape is tiled
Such files are uncommon, but there's no warning. Save this as guide.svg, and run `tmp/main guide.svg -n 1`:

    <s:svg xmlns:s="http://www.w3.org/2000/svg" viewBox="0 0 400 320">
    <s:style><![CDATA[ .guide { display: none } ]]></s:style>
    <s:circle class="guide" cx="200" cy="160" r="150"/>
    <s:path d="M30 160 L150 90 L290 140 L370 90 V230 L290 180 L150 230 Z"/></s:svg>

**The right answer:** the fish is tiled (half-turn, 1.25%), as it is without the prefix or without the
CDATA marks. Chromium shows only the fish. NOTES.md says that what's hidden by `display` is ignored, and
that a rule counts if it picks elements by their class.

**What the program did:** it tiled the hidden circle (flip-adjacent, 2.39%), and exited with 0.

With the prefix taken off, each of these goes wrong too, though Chromium shows the same fish:
- With `<metadata><p>A fish</p></metadata>` before the `<style>`, the circle is tiled.
- With the rule written as `<![CDATA[<!-- .guide { display: none } -->]]>`, the circle is tiled.
- With `<metadata><p>A fish</p></metadata><title/>` before the `<style>`, and no CDATA marks, the whole
  file is refused: "the file ends before its </svg>".

### Bug 2: a detail that's drawn to the edge stops short of it
The input is a brick with one stripe from top to bottom. Save it as brick.txt, and run
`tmp/main brick.txt --draw tile --size 200`:

    0 0
    200 0
    200 100
    0 100

    100 0
    100 100

**The right answer:** the tile is the brick itself (0.00%), so the stripe runs from y = 5 to y = 105, as
`cut` does. NOTES.md says "Details are cut off at the tile's edge."

**What the program did:** the stripe runs from 7.94 to 102.06, so 2.9 mm is left unengraved at each end.
If it's drawn past the edges, from `100 -10` to `100 110`, it stops 1.7 mm short.

Stripes across the fish, the bird and the cat end a little over 1 mm short on average at that size, and
by as much as 4.9 mm. The gaps vary from stripe to stripe, and are plain to see. To see one, add
`<path d="M200 10V310"/>` to the cat, which leaves 2.5 mm at the top and 2.1 mm at the bottom.

### Bug 3: a dot that's one tap of the pen is left off the tile
In examples/fish.svg, replace the eye's `<circle>` with this, which Chromium shows as a round eye:

    <path d="M84 146 h0" stroke-width="16" stroke-linecap="round"/>

**The right answer:** the tile has a dot there, as wide as its other lines. README.md says that eyes are
carried over, and NOTES.md leaves one out only if it doesn't fit. With `h.01` for `h0`, it's carried.

**What the program did:** the sheet's "Sketch" panel has the dot, but the tile and its copies don't, and
`--draw tile` has 11 details in place of 12. It exited with 0. `M84 146 L84 146`, `M84 146 Z` and a
`<line>` with no length are lost too, though `M84 146 L84 146 Z` is kept.

### For the owner to decide
Each exits with 0 and no warning.

1. **A second copy of the outline becomes scraps of detail.** An editor may save a shape's fill and its
   stroke as two paths. With the fish's outline there twice, `--draw tile --size 200` has seven more lines
   in `details`, 78 mm in all, up to 3 mm inside `cut`. A cutter would engrave them.
2. **`-o` overwrites a sketch that was piped in,** as in `cat fish.svg | tmp/main /dev/stdin -o fish.svg`.
   The program can't know the file, but rule 6 names only `>` and `>>` as your own lookout.
3. **More ways of hiding a shape aren't read, and README.md doesn't list them.** A frame is tiled in place
   of the fish if it's hidden by `systemLanguage`, by an `<svg>` of no width, by a `var()` that comes to
   `none`, or by a rule for an id with an escape in it, such as `#\31 a`.

### Tried, with no other fault found
- About 190 more SVG files, with what editors put in them: DOCTYPEs, metadata, `<foreignObject>`, fonts,
  empty elements and style sheets. A few others that were misread are too contrived to list. Files in
  Latin-1 or UTF-16, and odd values such as `d="none"`, were refused with a message.
- Known answers. Each example's best tile in each scheme was given back as the sketch, and was found
  again to within 0.23% at normal effort. Quick effort missed 5 of those 30, by up to 4.5%. A square,
  triangles, a hexagon, an L, a U and a cross each got a tile within 0.1%.
- 80 repeats, in every scheme, with and without `--color`. A separate search of each pattern's page found
  the same fewest tiles, and the reported count agreed with the area.
- Eyes near the edge, details on an outline that crosses itself, and sheets as Chromium shows them.
- `-o` onto a named pipe, a dangling link, a folder and other spellings of the sketch's path. Six runs
  saving to one file at once, closed output streams, and the same picture on one, two and four cores.
- Odd colors, lengths and counts in the options, and options that are given twice.
- 20,000 style rules, 100,000 nested groups, a 50 MB embedded image, an outline sketched in 300 passes or
  100 laps, and a pen that jitters in one place. None took over 6 s.
