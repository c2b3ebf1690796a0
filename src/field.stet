// The field of copies that the sheet shows for a tile. Artwork takes its line weights and its
// colors from there, so that it looks like what the user chose.
import ./candidate { Candidate }
import ./covering { TileCopy }
import ./plane { Affine, Bounds, point }

// These are in pixels.
pub const width = 860
pub const height = 480
const size = point(F64(width), F64(height))

// So are the widths of its lines. The details' is SVG's default, which the sheet needn't write.
pub const outline_width = 1.3
pub const detail_width = 1.0

// A field has the area of this many tiles.
const tile_count = 36.0

// How many of the field's pixels a unit of the sketch comes to.
pub fn scale(found: Candidate) -> F64 {
  area = plane.signed_area(found.tile.outline()) * found.onto_sketch.determinant()
  (F64(width * height) / tile_count / area).sqrt()
}

// Takes the sketch to the field, with the tile's first corner in the middle.
pub fn zoom(found: Candidate) -> Affine { Affine.zoom(scale(found), found.outline[0], size / 2.0) }

pub fn copies(found: Candidate) -> List<TileCopy> {
  onto_page = zoom(found).after(found.onto_sketch)
  covering.cover(found.tile, onto_page, Bounds { low: point(0, 0), high: size })
}
