import math { tau }
import random
import /test/helpers/samples { wild_tile }
import ./grid { Spot, spot }
import ./palette { Color, Fills, Palette }
import ./scheme { Scheme }
import ./search
import ./sketch { Sketch, Stroke }
import ./tile
import ./track { Track }

// Tiles for a jagged star, which has deep notches and is drawn with `seed`.
fn star_tiles(scheme: Scheme, seed: Int) -> List<Tile> {
  var rng = random.new(seed), points = List<Point>()
  for i in 0..14 {
    angle = F64(i) * tau / 14.0
    points.push(point(angle.cos(), angle.sin()) * (0.3 + rng.float()))
  }

  search.candidates(Track(Sketch([Stroke { points }])), [scheme], :quick).map(found => found.tile)
}

fn window_on(shape: Tile) -> Bounds {
  corner = shape.outline()[0]
  Bounds { low: corner - point(2, 1.5), high: corner + point(2, 1.5) }
}

fn rings_of(shape: Tile, copies: [TileCopy]) -> List<List<Point>> {
  copies.map(
    placed => shape.outline().map(at => placed.placement.in_plane(shape.scheme().grid).apply(at))
  )
}

test "every point of the window is in exactly one copy" {
  set_time_limit(120s)
  seed = each(0..4)
  tiles = star_tiles(each(Scheme.all), seed)
  expect not tiles.is_empty()

  var rng = random.new(seed)
  for shape in tiles {
    window = window_on(shape)
    rings = rings_of(shape, cover(shape, Affine {}, window))
    for _ in 0..300 {
      at = window.low + (window.high - window.low) * point(rng.float(), rng.float())
      expect rings.count(ring => plane.contains(ring, at)) == 1
    }
  }
}

// The sides that no other copy has, each with its copy on the same hand. The number of copies over
// a point can only change across one of these.
fn open_sides(shape: Tile, copies: [TileCopy]) -> List<(Spot, Spot)> {
  var balance = Map<(Spot, Spot), Int>()
  for placed in copies {
    Placement { x_axis, y_axis, origin } = placed.placement
    var ring = tile.join(shape.edges).map(
      at => origin.plus(spot(x_axis.x * at.x + y_axis.x * at.y, x_axis.y * at.x + y_axis.y * at.y))
    )
    if x_axis.x * y_axis.y < x_axis.y * y_axis.x { ring.reverse() }
    for i, from in ring {
      to = ring[(i + 1) % ring.size]
      balance.get_or_insert((from, to), 0) += 1
      balance.get_or_insert((to, from), 0) -= 1
    }
  }

  balance.filter_map((side, count) => if count > 0 { side } else { none })
}

// This samples no points. If no open side comes into the window, all of it is covered as many times
// as any one point is.
test "any tile covers the whole window exactly once" (seed: u32) {
  set_time_limit(120s)
  var rng = random.new(seed)
  for scheme in Scheme.all {
    shape = wild_tile(scheme, edit rng)
    corner = shape.outline()[0]
    reach = point(1.5, 1) * plane.signed_area(shape.outline()).abs().sqrt()
    window = Bounds { low: corner - reach, high: corner + reach }
    copies = cover(shape, Affine {}, window)
    for (from, to) in open_sides(shape, copies) {
      expect not Bounds.around([scheme.grid.to_plane(from), scheme.grid.to_plane(to)])
        .overlaps(window)
    }

    at = corner + reach * 0.123_456_789
    expect rings_of(shape, copies).count(ring => plane.contains(ring, at)) == 1
  }
}

test "copies that share an edge differ in color" {
  scheme = each(Scheme.all)
  shape = star_tiles(scheme, 0)[0]
  copies = cover(shape, Affine {}, window_on(shape))
  given: Fills = List.filled_by(each(0, 3), i => Color { rgb: i })
  palette = Palette(scheme, copies, given)

  // A point inside an edge belongs to just the two copies that share that edge.
  var colors_at = Map<Spot, List<Color>>()
  for placed in copies {
    expect given.is_empty() or given.has(palette.fill(placed))
    for edge in shape.edges {
      for at in edge[1..edge.size - 1] {
        on_grid = scheme.grid.nearest(
          placed.placement.in_plane(shape.scheme().grid).apply(scheme.grid.to_plane(at))
        )
        colors_at.get_or_insert(on_grid, []).push(palette.fill(placed))
      }
    }
  }

  expect colors_at.count((_, colors) => colors.size == 2) > colors_at.size / 2
  expect colors_at.all((_, colors) => Set.of(colors).size == colors.size)
}

test "a copy's shade is the same by whichever neighbor it's reached" {
  var rng = random.new(1)
  shape = wild_tile(each(Scheme.all), edit rng)
  copies = cover(shape, Affine {}, window_on(shape))
  shades = Map.of(copies, placed => (placed.placement, placed.shade))
  for placed in copies {
    for edge in 0..shape.edges.size {
      next = placed.neighbor(shape.frame, edge)
      if shades.get(next.placement) is some(shade) { expect shade == next.shade }
    }
  }
}

test "a page of any size, wherever it lies, gets the tile and just the copies that reach it" (
  seed: u32,
) {
  set_time_limit(120s)
  check_random_pages(seed)
}

test "a page inside a neighbor is covered, though rounding parts that neighbor from the tile" {
  check_random_pages(18)
}

fn check_random_pages(seed: u32) {
  var rng = random.new(seed)
  for scheme in Scheme.all {
    shape = wild_tile(scheme, edit rng)
    side = plane.signed_area(shape.outline()).abs().sqrt()
    low = shape.outline()[0] + point(rng.float() - 0.5, rng.float() - 0.5) * 4.0 * side
    page = Bounds {
      low,
      high: low + point(rng.float(), rng.float()) * side * 0.1.powi(rng.below(4)),
    }

    copies = cover_page(shape, Affine {}, page, 50_000)
    rings = rings_of(shape, copies)
    expect copies[0] == TileCopy {} and rings[1..].all(ring => page.meets(ring))
    for _ in 0..20 {
      at = low + (page.high - low) * point(rng.float(), rng.float())
      expect rings.count(ring => plane.contains(ring, at)) == 1
    }

    // The limit counts those copies, and no others.
    expect cover_page(shape, Affine {}, page, copies.size) == copies
    expect cover_page(shape, Affine {}, page, copies.size - 1) fails TooManyCopies { .. }
  }
}
