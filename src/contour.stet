// A tile's outline in the very numbers that the drawing has for it. Rounding can push two sides
// across each other, so the outline is checked again once it's rounded.
import ./crossing
import ./grid { Spot }
import ./plane { Affine }
import ./rounding { pairs, rounded }
import ./tile { Tile }

// A hundredth of a pixel is nearly always fine enough. Two sides on a tile's grid can't come nearer
// than about 1e-13 of its size without touching, so 14 places do even for a tile that's 1 mm long.
const fewest_places = 2
const most_places = 14

// The points are in the page's units, without their decimal point. Each edge includes both of its
// corners.
pub type Contour { edges: List<List<Spot>>, places: Size }
  claim crossing.is_simple(tile.join(@edges))

// Rounds a tile to `fewest` places, or as many more as keep its sides apart.
pub fn Contour.new(shape: Tile, onto_page: Affine, fewest: Size = fewest_places) -> Contour {
  on_page =
    shape.edges.map(edge => edge.map(at => onto_page.apply(shape.scheme().grid.to_plane(at))))
  for places in fewest..=most_places {
    edges = on_page.map(edge => edge.map(at => rounded(at, places)))
    if crossing.is_simple(tile.join(edges)) { return Contour { edges, places } }
  }

  panic("the tile is simple, and the last rounding is finer than its narrowest gap")
}

// The SVG path data for the whole outline.
pub fn Contour.path_data(self) -> Text { "M{pairs(tile.join(@edges), @places)}Z" }

pub fn Contour.edge_path_data(self, edge: Size) -> Text { "M{pairs(@edges[edge], @places)}" }
