# Notes

## Open questions about the spec
None.

## Rules that must always hold
1. Copies of my tile cover the page, with no gaps and no overlaps.
2. Paired edges have the same number of points, and their move lays one exactly on the other.
3. I'm never shown a tile whose outline crosses or touches itself, as it's written in the SVG.
4. A tile that's nearer to my sketch is never ranked below one that's farther from it.
5. How large I drew the sketch, and where on the page, makes no difference to a tile's distance.
6. My sketch is never overwritten.
7. Whatever I sketch, at any effort and with any schemes, the command ends by itself, with a picture
   or a reason.
8. The same sketch and options give the same picture, however fast or busy my computer is.

## Other rules
- A sketch is an SVG file or a list of points. An SVG file that's cut short is refused.
- If several strokes enclose the most, to within a millionth, the first is the outline.
- What a stroke encloses counts once, whichever way and however often it's circled. For a stroke that
  crosses itself, that's measured to about 1%.
- To measure its distance, a tile is scaled to the sketch's area and laid on it, center on center.
  The distance is the root mean square of the gap from each outline to the other, as a share of the
  square root of that area. The gap is taken at about 4,000 evenly spaced places on each outline.
- An outline that only touches itself counts as crossing, since it couldn't be cut out in one piece.
- A shape that already tiles, such as a brick, takes about as long as the fish at the same effort.
- A tile that's within 2% of a better one that's shown is left out as a look-alike, whatever its scheme.
- Each scheme puts forward at most 2, 8 or 32 tiles, by the effort, so fewer than `-n` may be shown.
- The search steers away from tips and clefts sharper than 30 degrees. The ranking ignores them.
- An outline that's left open is closed with a straight line. Separate strokes are never joined.
- A sketch may cross itself, as when the pen overshoots. It's refused if it encloses no area, or if
  its loops run opposite ways and cancel so nearly that no distance can be measured.
- A sliver that's thinner than about a millionth of its length may be refused as having no area.
- A sketch's colors and line widths are ignored, and so is anything that's hidden by `display` or
  `visibility`. A style sheet's rule counts if it picks elements by their own name, id or classes,
  and isn't inside `@media` or the like.
- An `<svg>` inside another is placed and scaled as a browser does it, but isn't cut off at its edges.
- A stroke that strays more than the outline's longer side from its middle is dropped.
- Details are cut off at the tile's edge. A small closed one, such as an eye, is filled and keeps its
  shape, and is left out if it doesn't fit. A stroke that ends where it began counts as closed.
- The sketch and the tiles in the small panels all have one scale. Each field holds about 36 tiles.
- A tile's outline is written to a hundredth of a pixel, or finer if it would touch itself.
- Copies that share an edge never share a color.
