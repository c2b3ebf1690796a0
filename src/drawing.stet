// A finished drawing, and the wording of the report that goes with it.
import ./candidate { Candidate }
import ./plane { Point }

pub data Drawing { svg: Text, report: List<ReportLine> = [] }

// Sizes and depths are in millimeters.
pub type ReportLine =
  | ranked(rank: Int, found: Candidate)
  | repeat(tiles: Size, size: Point)
  | cut(size: Point)
  | deep_wood(depth: F64)

pub fn ReportLine.words(self) -> Text {
  match self {
    :ranked(rank, found) => "{rank}. {found.tile.scheme().option().pad_end(16)} {found.percent()}"
    :repeat(tiles, size) => "repeat of {tiles} tiles, {measures(size)}"
    :cut(size) => "cut of {measures(size)}"
    :deep_wood(depth) => "warning: the cut leaves wood {depth.to_fixed(2)} mm deep"
  }
}

fn measures(size: Point) -> Text { "{size.x.to_fixed(2)} x {size.y.to_fixed(2)} mm" }
