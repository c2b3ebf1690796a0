# Reviews

## 2027-01-07, at 7601a74
One bug was found.

### Bug: a detail that crosses a narrow cleft is drawn outside its tile
The input is a pig whose legs are close together, with a hoof line across each pair. Save it as pig.svg:

    <svg xmlns="http://www.w3.org/2000/svg" viewBox="0 0 400 320" fill="none" stroke="#333">
    <path d="M20 120 L90 50 H300 L360 110 V280 H292 V190 H288 V280 H220 V200 H180 V280 H122 V190 H118 V280 H60 V170 Z"/>
    <path d="M228 255 H352 M68 255 H172"/></svg>

    tmp/main pig.svg --draw tile --size 200 --pick 2
    tmp/main pig.svg -n 2

**The right answer:** each hoof line stops at the edge of one leg, and starts again on the next.
NOTES.md says "Details are cut off at the tile's edge."

**What the program did:** it joined the legs with a straight line through the open space between them,
and exited with 0. In `details`, one runs from 43.74,115.11 to 64.30,131.15. About 21 mm of it is
outside `cut`, by as much as 9 mm, so a cutter would engrave the wood beside the piece. On the sheet
and on a page, such lines are drawn across the neighboring animals.

Each of the first eight picks has the fault, by 4 to 11 mm, and `--kerf 0.2` doesn't change that. With
the hoof lines at `M225 255 H350 M70 255 H175`, they're cut off rightly.

The fish has it too. With `examples/fish.svg --draw tile --size 1000`, the lower fin's ray goes 1.4 mm
outside `cut`, between 482.11,598.14 and 488.05,610.77.

### For the owner to decide
None of these goes against README.md or NOTES.md. Each exits with 0 and no warning.

1. **Clipping and masks aren't read, and README.md's list of unread parts doesn't say so.** Add this
   belly shading to the fish, with a `<clipPath id="c">` that holds the fish's outline:
   `<ellipse cx="200" cy="260" rx="190" ry="80" fill="orange" clip-path="url(#c)"/>`. A browser shows a
   fish with an orange belly. The program tiles the whole ellipse (half-turn, 2.13%). A mask does the same.
2. **A shape that's off the page is read,** which README.md doesn't say either. Add
   `<circle cx="-400" cy="100" r="150"/>` to the fish, outside its `viewBox`, and the circle is tiled.
3. **A wide kerf can leave a piece that can't fit** (the open question in NOTES.md). A 56 mm jigsaw
   piece whose socket has a 4 mm mouth gets no socket at all with `--kerf 6`: wood is left 15 mm deep.
   The cat at `--size 90` keeps up to 1 mm with `--kerf 3.175`, and 2.9 mm with `--kerf 6`.
4. **Some shapes that can't be seen count as painted,** as README.md says, though rule 10 sounds wider.
   A frame with `fill-opacity="0"`, `stroke-opacity="0"` or `stroke-width="0"` is tiled in place of the
   fish. A `<circle r="0">` on the fish becomes a dot of ink.
5. **An outline that's placed by `<use>` is missed,** as README.md says, and one of the fish's details
   is tiled instead.

### Tried, with no fault found
- About 1,000 random tiles of every scheme, from scribbles, blocks, stars, spirals and blobs, at sizes
  from 1 to 10000 mm. Each had three kerfs from 0.0000001 to 10. A separate script measured the cut's
  distance from the tile, the margin and the reported size. It also sampled each tile's page and repeat
  for gaps and overlaps, and the repeat for seams.
- 600 random sketches that were moved and scaled, traced twice, and run at two efforts.
- 300 random paths with transforms, against Chromium's reading of them.
- About 60 odd SVG files, with comments, CDATA, style sheets, one drawing inside another and the same
  drawing twice. Files that were cut short were refused. So were a few that a browser shows, such as
  one with a circle at `cx="50%"`, each with a message.
- `-o` onto the sketch by a link, a hard link and /dev/stdin, a full disk, the program's output as its
  input, and the edges of `--kerf` and `--pick`.
- An outline of a million points (4 s), 50,000 details (11 s), every tile at thorough effort (10 s),
  slivers, and pages past the limit on copies.
