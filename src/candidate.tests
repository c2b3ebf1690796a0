import ./grid { spot }
import ./plane { point }
import ./scheme { Frame }
import ./sketch { Sketch, Stroke }

// A brick with straight sides, measured against a square.
fn brick(width: Int, height: Int, pose: Affine = Affine {}) -> Candidate? {
  frame =
    Frame(:slide, [spot(0, 0), spot(width / 2, 0), spot(width, 0), spot(width, height), spot(0, 0)])
  draft = List.filled_by(6, k => copy frame.corners[k..k + 2])
  square = Sketch([Stroke { points: [point(0, 0), point(1, 0), point(1, 1), point(0, 1)] }])
  Candidate.measure(Fit { tile: try Tile.average(frame, draft), pose, sources: [] }, Track(square))
}

test "a tile's own size makes no difference to its distance" {
  size = each(100, 4000, 900_000)
  expect brick(size, size)?.distance == 0
  expect brick(2 * size, size)?.distance == brick(200, 100)?.distance
}

test "a tile is turned back the way that the sketch was drawn" {
  turned = brick(100, 100, Affine.rotation(0.3)) else panic("a brick tiles")
  expect ((turned.outline[1] - turned.outline[0]).normalize_or_zero().y + 0.3.sin()).abs() < 1e-9
}

expect brick(100, -100) is none

fn ranked_widths(widths: [Int], count: Size) -> List<Int> {
  rank(widths.filter_map(width => brick(width, 1000)), count)
    .map(best => best.tile.frame.corners[2].x / 2)
}

test "the nearest come first, without their look-alikes" {
  widths = [3000, 1510, 1000, 2000, 1500, 1000]
  expect ranked_widths(widths, 9) == [1000, 1500, 2000, 3000]
  expect ranked_widths(widths, 2) == [1000, 1500]
  expect ranked_widths([], 2) == []
}

// A brick that's 1 + e wide is about 0.25 e from the square.
test "a tile is a look-alike within 2% of a nearer one, and not beyond" {
  expect brick(1075, 1000)?.percent() == "1.79%" and ranked_widths([1075, 1000], 9) == [1000]
  expect brick(1090, 1000)?.percent() == "2.12%" and ranked_widths([1090, 1000], 9) == [1000, 1090]
}

test "a tile isn't left out for looking like one that was left out itself" {
  expect ranked_widths([1120, 1060, 1000], 9) == [1000, 1120]
}
