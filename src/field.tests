import math { tau }
import random
import ./plane { point }
import ./scheme { Scheme }
import ./search
import ./sketch { Sketch, Stroke }
import ./track { Track }

// Tiles for a jagged star, which has deep notches and is drawn with `seed`.
fn star_tiles(scheme: Scheme, seed: Int) -> List<Tile> {
  var rng = random.new(seed), points = List<Point>()
  for i in 0..14 {
    angle = F64(i) * tau / 14.0
    points.push(point(angle.cos(), angle.sin()) * (0.3 + rng.float()))
  }

  search.candidates(Track(Sketch([Stroke { points }])), [scheme], :quick).map(found => found.tile)
}

fn window_on(shape: Tile) -> Bounds {
  corner = shape.outline()[0]
  Bounds { low: corner - point(2, 1.5), high: corner + point(2, 1.5) }
}

fn rings_of(shape: Tile, repeats: [Repeat]) -> List<List<Point>> {
  repeats.map(
    repeat => shape.outline().map(at => repeat.placement.in_plane(shape.scheme().grid).apply(at))
  )
}

test "every point of the window is in exactly one copy" {
  set_time_limit(120s)
  seed = each(0..4)
  tiles = star_tiles(each(Scheme.all), seed)
  expect not tiles.is_empty()

  var rng = random.new(seed)
  for shape in tiles {
    window = window_on(shape)
    rings = rings_of(shape, cover(shape, Affine {}, window))
    for _ in 0..300 {
      at = window.low + (window.high - window.low) * point(rng.float(), rng.float())
      expect rings.count(ring => plane.contains(ring, at)) == 1
    }
  }
}

test "copies that share an edge differ in color" {
  scheme = each(Scheme.all)
  shape = star_tiles(scheme, 0)[0]
  repeats = cover(shape, Affine {}, window_on(shape))

  // A point inside an edge belongs to just the two copies that share that edge.
  var colors_at = Map<Spot, List<Size>>()
  for repeat in repeats {
    expect repeat.color < color_count
    for edge in shape.edges {
      for at in edge[1..edge.size - 1] {
        placed = scheme.grid.nearest(
          repeat.placement.in_plane(shape.scheme().grid).apply(scheme.grid.to_plane(at))
        )
        colors_at.get_or_insert(placed, []).push(repeat.color)
      }
    }
  }

  expect colors_at.count((_, colors) => colors.size == 2) > colors_at.size / 2
  expect colors_at.all((_, colors) => Set.of(colors).size == colors.size)
}
