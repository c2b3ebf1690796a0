# Notes

## Rules that must always hold
1. Copies of my tile cover the page, with no gaps and no overlaps. In artwork, edges that should meet
   are within 0.01 mm, in the numbers as written. With a kerf, those are the piece's edges, and not the
   cut's.
2. Paired edges have the same number of points, and their move lays one exactly on the other.
3. I'm never shown a tile or a cut that crosses or touches itself, as it's written in the SVG. Each is
   one closed outline.
4. A tile that's nearer to my sketch is never ranked below one that's farther from it.
5. With the same sketch and schemes, more effort never gives a first tile that's farther from my
   sketch.
6. How large I drew the sketch, and where on the page, makes no difference to a tile's distance. A
   resized copy that was rounded when it was saved is another sketch.
7. Adding a shape that paints nothing to a sketch that I can see never changes the drawing.
8. Lines that my outline draws inside its own outer edge, or along it again, change neither its area
   nor the edge that distances are measured from.
9. Whatever I sketch, at any effort and with any schemes, the command ends by itself, with a drawing
   or a reason.
10. The same sketch and options give the same drawing, however fast or busy my computer is.
11. `-o` never overwrites my sketch. A wrong option, a `--pick` past the end of the ranking or too many
    copies leaves the output file as it was. The shell's `>` and `>>` are my own lookout, and so is a
    sketch that I pipe in.
12. Repeats laid edge to edge show no seam. Outlines, details and colors all carry on across every side.
13. Copies that share an edge never share a color, whichever colors are used.
14. No part of a detail lies outside its tile, and one that's cut off ends on the edge. In artwork,
    both hold to within 0.01 mm, along the middle of its line. With a kerf, the edge is the piece's.
15. What I take away is the tile that the sheet shows at that rank, at the size that I asked for, apart
    from a repeat's slant. With a kerf, that's the piece that the cut leaves. The cut never comes nearer
    to it than half the kerf, less 0.01 mm, so it never eats into my piece.
16. A cut may leave wood on my piece that it's too wide to reach. I'm always warned when that's deeper
    than both the kerf and 0.1 mm.

## Other rules

### Reading the sketch
- A sketch is in UTF-8. An SVG file is split into elements as XML is, though mistakes in it are
  forgiven. One that's cut short is refused.
- A sketch's colors and line widths aren't used. As in a browser, the fill is black and the stroke is
  `none` unless something sets them, groups pass both on, and an opacity below 0 is 0. A mistake in a
  shape that paints nothing is ignored with it.
- An `<svg>` inside another is placed and scaled as a browser does it, but isn't cut off at its edges.
- A curve is read as 24 straight lines, and an arc as 48. Retracing it in other pieces gives slightly
  different lines, and the outer edge follows whichever is outside.
- What a stroke encloses is the area inside its outer edge. If several enclose the most, to within a
  millionth, the first is the outline. Separate strokes are never joined.
- An outline is refused if it encloses no area, and a sliver that's thinner than about a millionth of
  its length may be too. Its lines touch if they come within about two billionths of its size.
- A whisker, where the pen goes out and comes back along the same line, is cut off the outline. Such a
  line stays if it joins two loops, and then counts in the distance once for each of its sides.

### The search and the ranking
- To measure its distance, a tile is scaled to the sketch's area and laid on it, center on center.
  The distance is the root mean square of the gap from each outline to the other, as a share of the
  square root of that area. The gap is taken at about 4,000 evenly spaced places on each outline.
- Fewer than `-n` tiles may be shown. Each scheme puts forward at most 2, 10 or 42, by the effort, and
  one that's within 2% of a better one that's shown is left out as a look-alike, whatever its scheme.
- The search steers away from tips and clefts sharper than 30 degrees. The ranking ignores them.
- A shape that already tiles, such as a brick, takes about as long as the fish at the same effort.
- If there are no tiles at all, artwork says that there are "only 0 tiles", and why.

### Details
- A small closed detail, such as an eye, is filled in every drawing and keeps its shape, and is left out
  if it doesn't fit. A stroke that ends where it began counts as closed.
- A lone point that's closed, as in `M84 146 Z`, is no dot. Neither the sketch's panel nor the tile
  shows it.
- A detail that's cut into parts is written as a path for each. So the example fish's first tile has 13
  paths for its 12 details, since the lower fin's ray leaves the tile and comes back.
- A detail that ends within 1/500 of the sketch's longer side from the outline counts as drawn to it,
  and so ends on the tile's edge. If it never gets farther inside than that, as a whisker's root
  doesn't, it's left out, unless it's a speck no larger than that.

### Options
- A length or a kerf is digits, with or without a point and more digits. `1e2`, `+40` and `40mm` are
  refused.
- An option is checked even where it would change nothing. A tile needs `--color` to be three different
  colors though it doesn't use them, and the sheet refuses even `--kerf 0`.

### Drawings
- The sketch and the tiles in the small panels all have one scale. Each field holds about 36 tiles.
- A tile's outline is written to a hundredth of a pixel on the sheet, and to a millionth of a
  millimeter in artwork, or finer if it would touch itself.
- The copies that a page or a repeat needs are those that reach it, in whole or in part, and the middle
  one, which has the first color.
- A repeat has the fewest tiles that it can, even if a larger one would need less slant. Of those it's
  the least slanted, and then the squarest. A slant keeps the tile's area. Three colors can take a
  larger repeat than four or six do.
- A tile's `details` group is there even if it's empty.
- A very large tile's line stays in proportion, since a cutter follows only its middle. The margin is
  measured from that middle, so beyond about a meter the drawing's edge trims the line's outer side.
- The straight lines of a cut's arcs lie just outside the true arcs, and never inside.
