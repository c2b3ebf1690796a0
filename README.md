# interlock

Bends a sketched animal into a tile that covers the page, in the manner of Escher. It tries ten
schemes that pair a tile's edges by sliding, turning or flipping. For each it tries corner positions
along your outline, and averages the paired edges. It writes an SVG of the tiles that came nearest,
each as a repeating field beside your sketch, with the eyes and fins carried over.

    stet build
    tmp/main examples/fish.svg -o tmp/fish.svg
    tmp/main examples/bird.svg --scheme third-turn --scheme slide -n 2 > tmp/bird.svg

The ranking goes to standard error:

    1. crossed-flips    2.43%
    2. half-turn        2.60%
    3. half-turn-flip   2.74%
    4. crossed-flips    2.75%

The percentage is the typical gap between the tile's outline and yours, as a share of the sketch's
size, when the two have the same area.

| Option | Meaning |
|-|-|
| `-o FILE` | Save the SVG, which is otherwise printed. |
| `-n N` | Show up to N tiles. The default is 4. |
| `--scheme NAME` | Try only the schemes that you name. `--help` lists them. |
| `--effort NAME` | `quick`, `normal` (about a second) or `thorough` (a few seconds). |

It exits with 1 if no tile can be made of the sketch, with 2 for a wrong option or an unreadable
file, and with 3 if the picture couldn't be written.

## The sketch
Draw the outline as one line, in an SVG file. The line that encloses the most is taken as the
outline, and the others are details. Paths, polygons, polylines, lines, circles and ellipses are
read, with their transforms. Rectangles, text, images and `<use>` clones are ignored.

A text file will also do. It has `x y` or `x,y` on each line, with y running down the page. A blank
line ends a stroke, and `#` starts a comment.

Plump animals interlock best. Long, thin legs get averaged away.

## What's proved
Tiles are built on a grid of whole numbers, so what's said of them holds exactly.
- A tile's edges join into one closed outline. Paired edges have the same number of points, and the
  move that the scheme assigns lays each point on its partner's.
- Every tile is checked for an outline that crosses or touches itself, and is discarded if it has
  one. That check compares every two sides that aren't neighbors, and misses no contact.
- Tiles are ranked in order of their measured distance, and the first is as near as any that the
  search put forward.
- The picture is written only after a check has found that `-o` isn't the sketch.
- Reading the sketch and searching for tiles come to an end, whatever the sketch and the options.
  So does every other loop, though the one that fills a field might do so by running out of memory.
- Making the picture never uses the clock or a random number.

## What's only tested
- How soon the command ends, that a field needs only so many copies, and that it ends with a picture
  or a reason and not a crash.
- That runs on a busy computer give the same picture.
- That the moves don't stretch the tile, and that the copies cover the field with no gaps or overlaps.
- The distance itself, and that the sketch's size and place don't change it.
- The check that `-o` isn't the sketch, reading the sketch, and drawing the picture. The SVG rounds
  points to a hundredth of a pixel.
- That the search finds good tiles. It samples corner positions, so it may miss the best of all.
