import random
import /test/helpers/gaps
import /test/helpers/samples
import /test/helpers/written_svg
import ./plane { Affine, point }
import ./scheme { Scheme }

// Cuts around an outline, and looks for a broken rule in the path as it's written.
fn fault(outline: [Point], mm: F64) -> Text? {
  made = Cut(outline, Kerf { mm }, point(5, 5))
  path = made.path_data()
  if not crossing.is_simple(written_svg.exact_points(path)) { return "it crosses itself" }

  ring = written_svg.points_of(path)
  Bounds { low, high } = Bounds.around(ring)
  if low != point(5, 5) or (high - low - made.size).length() > 1e-6 { return "it's out of place" }
  gaps.fault(ring, outline.map(at => at + made.shift), mm)
}

test "any tile can be cut, at any size and with any kerf" (scheme: Scheme, seed: u32) {
  var rng = random.new(seed)
  outline = samples.wild_outline(scheme, edit rng)
  scale = 10.0.pow(4.0 * rng.float()) / Bounds.around(outline).longer_side()
  expect fault(outline.map(at => at * scale), 10.0 / 10.0.pow(8.0 * rng.float())) is none
}

test "the depth of the wood that's left is the one that a walk around the piece finds" (
  scheme: Scheme,
  seed: u32,
) {
  var rng = random.new(seed)
  outline = samples.wild_outline(scheme, edit rng)
  scale = 10.0.pow(2.0 * rng.float()) / Bounds.around(outline).longer_side()
  (piece, mm) = (outline.map(at => at * scale), 10.0 / 10.0.pow(2.0 * rng.float()))
  made = Cut(piece, Kerf { mm }, point(5, 5))
  ring = written_svg.points_of(made.path_data())
  walked = gaps.depth(ring, piece.map(at => at + made.shift), mm, slack: 0.004)
  expect walked - 1e-5 <= made.depth <= walked + 0.004 + 1e-5
}

test "a cleft that's as wide as the kerf, or all but, is cut at any angle" {
  (length, taper) = (each(10.0, 10_000.0), each(0.0, 1e-6, -1e-6))
  fork = [
    point(0, 0),
    point(6, 0),
    point(6, length),
    point(4.0 + taper, length),
    point(4, 2),
    point(2, 2),
    point(2, length),
    point(0, length),
  ]
  for radians in [0.0, 1e-7, 0.3, 1.0] {
    turned = fork[..].map(at => Affine.rotation(radians).apply(at))
    for spare in [-1e-6, 0.0, 1e-7, 1e-6, 1e-5, 1e-4] { expect fault(turned, 2.0 - spare) is none }
  }
}

test "a hair-thin piece is kept whole, however thin the kerf" {
  length = each(1.0, 10_000.0)
  hair = [point(0, 0), point(length, 0), point(length, 1e-6), point(0, 1e-6)]
  expect fault(hair, each(1e-300, 1e-7, 1e-5, 0.002, 10.0)) is none
}

test least_gap {
  Kerf { mm: 10 }    => 4_999_000
  Kerf { mm: 0.2 }   => 99_000
  Kerf { mm: 0.001 } => 0
}
