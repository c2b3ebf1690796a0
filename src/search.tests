import ./plane { Affine, point }
import ./sketch { Sketch, Stroke }
import ./svg_sketch

const fish: Str = embed "../examples/fish.svg"

fn nearest(points: [Point], scheme: Scheme, effort: Effort) -> Candidate {
  found = candidates(Track(Sketch([Stroke { points: copy points }])), [scheme], effort)
  candidate.rank(found, 1)[0]
}

fn fish_outline() -> List<Point> { svg_sketch.read(fish)[0].points }

test "a shape that already tiles is found again" {
  set_time_limit(120s)
  scheme = each(Scheme.all)
  tiled = nearest(fish_outline(), scheme, :quick)
  expect nearest(tiled.outline, scheme, :normal).distance < 10_000
}

test "a square is its own nearest tile" {
  square = [point(0, 0), point(10, 0), point(10, 10), point(0, 10)]
  expect nearest(square, :slide, :quick).distance < 1000
}

test "a fish stays a fish" {
  set_time_limit(120s)
  expect nearest(fish_outline(), :crossed_flips, :normal).distance < 30_000
}

test "the sketch's size, place, slant, direction and first point make no difference" {
  scheme = each(Scheme.slide, Scheme.half_turn_flip, Scheme.sixth_turn)
  drawn = fish_outline()
  change =
    Affine { ..Affine.scaling(point(37, 37)), origin: point(-900, 41) }.after(Affine.rotation(1))
  redrawn = (drawn[50..] + drawn[..50]).reversed().map(at => change.apply(at))

  // The two are rounded to the grid differently.
  expect (nearest(drawn, scheme, :quick).distance - nearest(redrawn, scheme, :quick).distance).abs()
    < 10
}

test "a needle counts for more the sharper it is" {
  expect needles([point(0, 0), point(1, 0), point(0, 1)]) == 0.0
  expect needles([point(0, 0), point(1, 0), point(0, 0.001)]) > 0.99
}

test "the best fish have no needles" {
  set_time_limit(120s)
  found = candidates(Track(Sketch(svg_sketch.read(fish))), [:crossed_flips], :normal)
  for best in candidate.rank(found, 3) { expect needles(best.outline) < 0.2 }
}
