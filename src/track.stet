// A sketch's outline, measured out in marks that are equally far apart along it.
import ./plane { Point }
import ./sketch { Sketch }

// The number of marks once around.
pub const lap = 1440

pub type Track { points: List<Point>, pub readonly area: F64, pub readonly center: Point }

// Mark 0 is the point farthest from the center, so it doesn't matter where the pen went down.
pub fn Track.new(drawing: Sketch) -> Track {
  outline = drawing.outline
  center = plane.centroid(outline)
  start = outline.find_max_by(p => (p - center).length()) else panic("an outline has points")
  path = outline[start..] + outline[..start + 1]

  var lengths: List<F64> = [0.0]
  for i in 1..path.size {
    lengths.push(lengths[i - 1] + (path[i] - path[i - 1]).length())
  }

  points = List.filled_by(lap, mark => {
    along = lengths[outline.size] * F64(mark) / F64(lap)
    end = lengths.partition_point(length => length <= along)
    path[end - 1].mix(path[end], (along - lengths[end - 1]) / (lengths[end] - lengths[end - 1]))
  })

  Track { points, area: plane.signed_area(outline), center }
}

// Any mark will do, since they go on around the outline in both directions.
pub fn Track.at(self, mark: Int) -> Point { @points[mark.floor_mod(lap)] }
