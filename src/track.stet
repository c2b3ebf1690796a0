// A sketch's outline, measured out in marks that are equally far apart along it.
import ./plane { Point }
import ./sketch { Sketch }

// The number of marks once around.
pub const lap = 1440

// `ring` is the outline itself, starting from mark 0.
pub type Track {
  marks: List<Point>,
  pub readonly ring: List<Point>,
  pub readonly area: F64,
  pub readonly center: Point,
}

// Mark 0 is the point farthest from the center, so it doesn't matter where the pen went down.
pub fn Track.new(sketch: Sketch) -> Track {
  outline = sketch.outline
  center = plane.centroid(outline)
  start = outline.find_max_by(p => (p - center).length()) else panic("an outline has points")
  ring = outline[start..] + outline[..start]
  Track { marks: plane.evenly_spaced(ring, lap), ring, area: plane.signed_area(outline), center }
}

// Any mark will do, since they go on around the outline in both directions.
pub fn Track.at(self, mark: Int) -> Point { @marks[mark.floor_mod(lap)] }
