# interlock

interlock is for an illustrator who has sketched an animal and wants it to interlock with copies of
itself, in the manner of Escher. It bends your outline into a tile that covers the page with no gaps,
and carries the eyes and fins over. You choose from a sheet of the tiles that came nearest, and can
then take one away as a poster, a fabric repeat or a piece to cut from wood.

It tries ten schemes that pair a tile's edges by sliding, turning or flipping. For each one, it tries
corner positions along your outline, and averages the paired edges.

## Making a sheet
Run these commands in this folder, and then open tmp/fish.svg in a browser.

    stet build
    tmp/main examples/fish.svg -o tmp/fish.svg

The second command prints the ranking to standard error:

    1. crossed-flips    2.43%
    2. half-turn        2.60%
    3. half-turn-flip   2.73%
    4. crossed-flips    2.75%

Each line has a tile's rank, its scheme and its distance from your sketch. The distance is the typical
gap between the tile's outline and yours, as a share of the sketch's size, when the two have the same
area.

## Reading the sheet
The sheet has a row for each tile, with the nearest first. The heading on the left gives the tile's
rank and says how its edges are paired. The one on the right gives the scheme's name for `--scheme`, the
scheme's code and the distance. Each row has three panels:

- **Sketch** shows your outline and details as they were read.
- **Tile, over the sketch** shows the tile on your outline's gray shape, so you can see what changed.
- **The field,** which is the large panel, shows copies of the tile covering the page.

The dots on the tile's outline are its corners, where three or more copies meet. An edge runs from one
dot to the next. Two edges of one color are a pair: they have the same shape, and a neighbor's edge of
that color fits against each. An edge that's alone in its color is paired with itself, by a half turn
about its middle. The key under the tile names each color's move, which is a slide, a flip or a turn.

The code is the scheme's name in Heesch's notation. It has a symbol for each edge, in order around the
tile.

| Symbol | What the edge does |
|-|-|
| `T` | It slides onto its partner. |
| `G` | It flips over and slides onto its partner. If there are two such pairs, they're `G1` and `G2`. |
| `C` | It turns halfway about its own middle. |
| `C3`, `C4`, `C6` | It turns about a corner onto the edge beside it, by a third, a quarter or a sixth of a turn. |

So the first fish's `G1CG2G1G2C` has six edges: `G1`, `C`, `G2`, `G1`, `G2` and `C`. The first and the
fourth flip onto each other, and so do the third and the fifth. The second and the sixth each make a
half turn.

## Options
This prints a sheet of two birds, from just two of the schemes:

    tmp/main examples/bird.svg --scheme third-turn --scheme slide -n 2 > tmp/bird.svg

| Option | Meaning |
|-|-|
| `-o FILE` | Save the SVG, which is otherwise printed. |
| `-n N` | Show up to N tiles. The default is 4. |
| `--scheme NAME` | Try only the schemes that you name. `--help` lists them. |
| `--effort NAME` | Make a `quick`, a `normal` or a `thorough` search. The default is `normal`, which takes about a second, and `thorough` takes several. Each ranks the lower efforts' tiles along with its own. |
| `--color '#rrggbb'` | Fill the copies with three different colors of your own. Give it three times. |
| `--ink '#rrggbb'` | Color the outlines and details, in the sheet's fields and in artwork. |
| `--draw NAME` | Draw the `sheet`, which is the default, or one tile as artwork: a `page`, a `repeat` or a `tile`. |
| `--pick N` | Make artwork of the Nth tile in the ranking, whatever `-n` is. The default is 1. |
| `--size MM` | Set the tile's width or height in artwork, whichever is greater. The default is 40. |
| `--page WIDTHxHEIGHT` | Set the size of a page, in millimeters. The default is `210x297`. |
| `--kerf MM` | Give the width of the strip that cutting a tile takes away, from 0 to 10. The default is 0. A page and a repeat ignore it. |

Any other length runs from 1 to 10000, and all may have decimals. The sheet refuses `--pick`, `--size`,
`--page` and `--kerf`.

`-o` refuses to overwrite your sketch. A sketch that you pipe in is your own lookout, as it is with
the shell's `>`, since the command can't tell which file it came from.

The command exits with 1 if no tile can be made of the sketch, if the ranking is shorter than `--pick`, or if
a drawing needs more than 50,000 copies. It exits with 2 for a wrong option or an unreadable file,
and with 3 if the drawing couldn't be written.

## Artwork
Choose a tile from the sheet, and then ask for it with the same sketch, schemes and effort. Artwork
is an SVG in real millimeters, with no captions. Its line weights are a field's, in proportion to the
tile. It's colored as the field is.

    tmp/main examples/fish.svg --draw page --pick 2 --page 297x420 --size 62.5 -o tmp/poster.svg
    tmp/main examples/fish.svg --draw repeat --color '#8ecae6' --color '#f0b429' --color '#ffffff' -o tmp/fabric.svg
    tmp/main examples/fish.svg --draw tile --size 90 -o tmp/stencil.svg

Details are drawn in a dark ink, so choose light colors, or give a light `--ink` with dark ones.

- **A page** is covered to every edge. One copy faces as your sketch does, with its center of area at
  the page's center.
- **A repeat** is a rectangle to lay in rows and columns, with no offset. It has the area of at most
  200 tiles, and standard error gives their number and its size. The pattern is turned by up to 45
  degrees to line up with it. For `slide` and `half-turn`, it's also slanted by up to one degree.
- **A tile** is one closed, unfilled outline with the id `cut`, and a 5 mm margin. Its details are in
  a group with the id `details`. If its scheme has flips, turn some of the pieces over to fit them.

### Allowing for the cut
A beam or a bit follows the middle of `cut`, and takes away a strip of wood, the kerf. Give its width,
and `cut` moves outward by half of that, so that it's the finished piece that has your `--size`.

    tmp/main examples/fish.svg --draw tile --size 200 --kerf 0.2 -o tmp/plywood.svg

The moved sides meet at a corner that points in. At one that points out, they're joined by an arc, in
straight lines that are within 0.001 mm of it. The details keep their size and their place on the
piece. The margin is measured from the moved `cut`, whose size goes to standard error:

    1. crossed-flips    2.43%
    cut of 200.20 x 132.35 mm

The cut never eats into the piece, so it leaves any wood that it can't reach: a little in each corner
that points in, and all of a cleft whose mouth is narrower than the kerf. Its depth is the farthest
that the piece's outline gets from `cut`, less half the kerf. If that's more than both the kerf and
0.1 mm, standard error gets a third line:

    warning: the cut leaves wood 8.98 mm deep

The cut is drawn all the same, and the exit code is 0. You'll have to take that wood out by hand
before the pieces fit.

## The sketch
Draw the outline as one line, in an SVG file. The line that encloses the most is taken as the
outline, and the others are details. Paths, polygons, polylines, lines, circles and ellipses are
read, with their `transform` attributes. A second copy of the outline, such as a separate fill,
counts as a detail, so remove it.

Details bend with the outline, and are cut off at the tile's edge. A line that you draw to the outline
or past it ends on that edge, and one that crosses two legs stops at the first and starts again on the
next. But a line that strays far is taken for a frame or a signature, and is dropped whole. That happens
if any of it is more than the outline's longer side from the outline's middle, across or up and down.
A tap of the pen is a dot as wide as the other lines.

A shape or a layer is ignored if it's hidden by `display` or `visibility`. Those may be set by an
attribute, by `style`, or by a style sheet's rule for the element's own name, id or classes.

A shape that paints nothing is ignored too. That's one whose fill and stroke are both `none`, or that has an
`opacity` of 0, itself or on a group around it. If no shape paints anything, they're all used.
Anything else counts as painted, even `transparent` or a `fill-opacity` of 0. So a white or a visible
frame that's drawn as a path is taken for the outline, unless you remove or hide it. Only the ways of
hiding a shape that are named here are understood.

Some parts of SVG aren't read. There's no warning, and they can change which line is the outline.
- `<use>` clones, `<rect>`, text and images are left out.
- Clipping, masks and the edges of the page are ignored. A shape that's off the page is read like any
  other.
- A transform that's set by CSS isn't applied. Nor is `transform-origin`, or the stretch of
  `preserveAspectRatio="none"`.
- A shape isn't hidden or painted by a rule such as `.layer path`, by one inside `@media`, or by a
  DOCTYPE's entity.
- A `<switch>` makes no choice, so all of its children are read.

An outline may cross or retrace itself. It's closed with a straight line, and then taken by its outer
edge, as if you'd cut it out with scissors. Every loop counts once, along with any hole that it shuts
in, and loops that meet only at a point are all kept. The lines inside are dropped. That edge is what
the tiles are bent toward and measured from, and what the drawing shows as your outline.

A text file will also do. It has `x y` or `x,y` on each line, with y running down the page. A blank
line ends a stroke, and `#` starts a comment.

A tangled outline takes longer to read: about 10 seconds for a scribble of 20,000 lines that each
cross the page, and four times that for twice as many.

Plump animals interlock best. Long, thin legs get averaged away.

## What's proved
Tiles are built on a grid of whole numbers, so what's said of them holds exactly. Turning a tile, its
copies and their colors into an SVG is only tested. None of these proofs rules out a crash.

**The tile**
- Its edges join into one closed outline. Paired edges have the same number of points, and the move
  that the scheme assigns lays each point on its partner's.
- The check for an outline that crosses or touches itself misses nothing. In an outline that passes
  this crossing check, two sides have no point in common, apart from the corner between neighbors.

**Covering the page**
- No move stretches the tile, and the moves of two paired edges undo each other.
- A copy and its neighbor lie on opposite sides of the edge that they share.
- Going from copy to copy around a corner leads back to the first, exactly where it was. One full
  turn at each corner accounts for all of the tile's angles.
- Each copy in a field is placed by the tile's own moves, and none is placed twice. The tile and
  every copy's neighbors are there, unless they were judged to be out of sight. No copy is on a page
  or a repeat twice.

The first three are what Poincaré's polygon theorem asks of such a tile, to conclude that its copies
leave no gaps and no overlaps. The theorem itself isn't proved here, so that step is only tested.

**Three colors** (your own, or the usual ones of a scheme that takes three)
- A step from a copy to its neighbor always changes the color, and uses no color but yours if you
  gave any.
- A step there and back, or a trip around a corner, comes back to the color that it started with.
  That a copy then has one color by every route rests on the same theorem, and is only tested.

**The ranking**
- The tiles that are chosen for the drawing come from those that the search put forward, in order of
  their measured distance. The first is as near as any of those.
- A tile is left out only if it was judged a look-alike of one that's shown and is at least as near,
  or if `-n` tiles are shown that are all at least as near. No tile that's shown was judged a
  look-alike of one above it.
- `-n` and `--pick` only say where the ranking stops, so they don't change a tile's rank.
- With the same sketch and schemes, more effort never gives a first tile whose measured distance is
  greater, and never gives no tile where less effort gave one.

**The cut, with a kerf**
- The check for a cut that comes too near the piece misses nothing. If a cut passes this clearance
  check, then no point along it touches the piece's outline, or is nearer than the gap that was
  checked for.
- The cut is never moved except for `--draw tile`, and never for any kerf but yours.
- If the depth that's measured for a cut is more than both the kerf and 0.1 mm, a run that succeeds
  always gives the warning, with that depth. No other run does. Measuring the depth, and the
  warning's wording, are only tested.

The rest of "the cut never eats into the piece" is only tested: that giving a kerf does move the cut,
that the cut goes outside the piece and not inside it, that the gap is worked out rightly from the
kerf, and that the piece in the check is your tile at your size.

**The command**
- It saves a file only after the system has said that it isn't the file that the sketch was read
  from. That covers `-o`, and not the shell's `>` or `>>`, or the file behind a pipe.
- Artwork is made from the tile at the rank that you picked, and is given the size that you asked for.
  Drawing it at that size is only tested.
- It writes nothing until the whole drawing has been made.
- It never loops forever, whatever the sketch and the options. The proof would still allow it to run
  out of memory while it lays out copies or looks for a repeat, or to give up with a crash while it
  traces a tangled outline or a cut.
- Making the drawing never uses the clock or a random number.

## What's checked on every run
- Every tile goes through the crossing check, and is discarded if it fails.
- A tile's outline goes through it again once it's rounded for the SVG, and gets more decimal places
  until it passes. If 14 weren't enough, the command would crash and not show it.
- A repeat's rectangle is taken only if it has at most 200 tiles, and its corners are square, or
  within a degree of that for `slide` and `half-turn`. If there were none, the command would crash.
- With a kerf, the rounded cut goes through the crossing check, and through the clearance check with a
  gap of half the kerf, less 0.001 mm. If it fails, it's made again 0.0001 mm farther out. If four such
  steps weren't enough, the command would crash and not show it.

It's proved that no tile, rounded outline or moved cut is made without passing its checks. That the
SVG has just those checked numbers is only tested.

## What's only tested
Tests check the rest, on the inputs that are named here.

**The copies**
- The copies cover the field with no gaps or overlaps, which includes judging what's out of sight. This
  is tested on random tiles of every scheme. It's also tested on the SVG as it's written, edge by edge,
  for the fish at quick effort, the bird at normal and the cat at thorough. Rounding there may leave
  paired edges up to a fiftieth of a pixel apart.
- Neighbors differ in color in the schemes that usually take four or six colors.
- A field needs only so many copies, and those that reach a page are chosen and counted rightly.

**Artwork**
- Artwork has the sheet's tile at the right size, it's covered with edges that meet to 0.0001 mm, and
  neighbors differ in color. A repeat has no seam, and is turned and slanted within its limits. This is
  tested on the SVG as it's written, for the cat in every scheme at sizes from 1 to 10000 mm. Cover,
  colors and seams are tested on random scribbles too.
- There's always a rectangle for a repeat, the smallest is found, and its tiles are counted rightly.
- A moved cut can always be made, goes around the outside of the tile, and is nowhere more than
  0.001 mm too far from it. This is tested on random tiles, and on clefts that the kerf only just fits.
  For the cat in every scheme it's tested on the SVG as it's written, along with the piece's size, the
  details, the margin and the size that's reported.
- The depth of the wood that a cut leaves is compared with a walk around the piece. That's done on
  random tiles, and on the SVG and the warning as they're written for random jigsaw pieces.

**The sketch and its details**
- The sketch is read rightly, without the shapes that are hidden or paint nothing.
- The area of an outline's outer edge is compared with a flood of the page, on random scribbles.
  Outlines with inner lines and retracings added are compared with the plain ones.
- The sketch's size and place don't change the drawing. A sketch's points are snapped to about a
  millionth of its size, which hides the rounding in a scaled or moved copy. A point that's all but on
  the line between two steps could still snap either way, and so change the ranking. A resized copy
  that was rounded when it was saved is another sketch.
- Random lines, loops and eyes are read back from the SVG of a 10000 mm tile. None may lie outside it,
  and those that are cut off have to end on its edge, both to within 0.0001 mm.

**The ranking**
- The search finds good tiles. It samples corner positions, so it may miss the best of all.
- Distances are measured again from the SVG, for the three examples and for stars with up to 60 spikes,
  and agree with their captions to 0.02 of a percentage point. Judging what's a look-alike is tested on
  bricks.
- The sheet and the printed ranking show the chosen tiles, in the proved order.

**The command**
- The options are read rightly, and the system knows the sketch by its other names, such as a link.
- The command ends soon, with a drawing or a reason and not a crash.
- Runs on a busy computer give the same drawing.
- Fifteen drawings are compared with recorded checksums, so that a change to any of their bytes is
  noticed. They're the fish, the bird and the cat in each kind of drawing at quick effort, and three of a
  simpler fish.

## Running the checks
`stet prove` proves the claims, and `stet test --scripts` runs the tests. A module's tests are beside it
in src/. Each file that's directly in test/ is a program that tries the built command, and test/helpers/
has the samples, readers and plain models that tests share.
