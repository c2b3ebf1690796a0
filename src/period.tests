import random
import /test/helpers/samples
import ./grid { Placement, spot }
import ./palette { Color }
import ./plane { Affine, Bounds, point }
import ./tile { Tile }

fn palette_of(shape: Tile, given: Size) -> Palette {
  fills = List.filled_by(given, i => Color { rgb: i })
  Palette(shape.scheme(), copies_within(shape, 5), fills)
}

// The copies that are this many steps from the tile, or fewer.
fn copies_within(shape: Tile, steps: Size) -> List<TileCopy> {
  var found = Set.of([TileCopy {}])
  for _ in 0..steps {
    for placed in found.keys() {
      for edge in 0..shape.edges.size { found.add(placed.neighbor(shape.frame, edge)) }
    }
  }

  found.keys()
}

test "a rectangle has the area of its tiles, and a right angle unless it may be slanted" (
  seed: u32,
) {
  set_time_limit(120s)
  var rng = random.new(seed)
  for scheme in Scheme.all {
    shape = samples.wild_tile(scheme, edit rng)
    for given in [0, 3] {
      found = rectangle(shape.frame, palette_of(shape, given))
      (first, second) = (scheme.grid.to_plane(found.first), scheme.grid.to_plane(found.second))
      count = (first.cross(second) / plane.signed_area(shape.outline())).abs()
      expect found.tiles <= 200 and (count - F64(found.tiles)).abs() < 1e-6

      degrees = first.dot(second).abs().atan2(first.cross(second).abs()).to_degrees()
      expect degrees <= if scheme is :slide | :half_turn { 1.0 } else { 1e-9 }
    }
  }
}

// This doesn't ask which copies are of one kind. It tries each slide on the colors themselves.
test "the smallest period's slides keep every color, and no slide that it leaves out does" {
  var rng = random.new(2)
  shape = samples.wild_tile(each(Scheme.all), edit rng)
  colors = palette_of(shape, each(0, 3))
  least = smallest(shape.frame, colors)
  fills = Map.of(copies_within(shape, 12), placed => (placed.placement, colors.fill(placed)))
  area = least.first.cross(least.second)
  for placed in copies_within(shape, 8) {
    slide = placed.placement.origin
    if placed.placement != Placement { origin: slide } { continue }

    keeps_colors = fills.all((placement, fill) => {
      there = fills.get(Placement { ..placement, origin: placement.origin.plus(slide) })
      there is none or there == fill
    })

    expect keeps_colors
      == (slide.cross(least.first) % area == 0 and slide.cross(least.second) % area == 0)
  }
}

fn tiles_in_rectangle(scheme: Scheme, given: Size) -> Size {
  var rng = random.new(3)
  shape = samples.wild_tile(scheme, edit rng)
  rectangle(shape.frame, palette_of(shape, given)).tiles
}

test tiles_in_rectangle {
  :flip_adjacent, 0    => 6
  :flip_across, 0      => 6
  :half_turn_flip, 0   => 12
  :crossed_flips, 0    => 12
  :third_turn, 0       => 6
  :quarter_turn, 0     => 4
  :quarter_turn, 3     => 12
  :sixth_turn, 0       => 12
  :sixth_turn, 3       => 36
  :sixth_turn_other, 0 => 12
  :sixth_turn_other, 3 => 36
}

// The worst cases are the lowest: a parallelogram whose second side is no longer than its first.
test "33 of any parallelogram are enough to come within a degree of a rectangle" {
  set_time_limit(120s)
  for lean in 0..=500 {
    second = spot(lean * 1000, (1_000_000_000_000 - lean * lean * 1_000_000).isqrt())
    least = Period { first: spot(1_000_000, 0), second, tiles: 6 }
    counts = List.filled_by(33, i => i + 1)
    expect counts.any(
      count => least.multiples(count, :square).any(period => period.suits(:half_turn))
    )
  }
}

type Lean = Int where -1000 <= it <= 1000
type Height = Int where 300 <= it <= 3000

test "no pair of slides that's within a degree of a right angle has fewer tiles" (
  lean: Lean,
  height: Height,
) {
  frame = Frame(:slide, [
    spot(0, 0),
    spot(500, -100),
    spot(1000, 0),
    spot(1500 + lean, height),
    spot(0, 0),
  ])
  colors = Palette(:slide, [], [])
  (least, found) = (smallest(frame, colors).shortened(:square), rectangle(frame, colors))
  var slides = List<Spot>()
  for i in 0..=8 {
    for j in -8..=8 {
      slides.push(least.first.times(i).plus(least.second.times(j)))
    }
  }

  for a in slides {
    for b in slides {
      if 58 * a.dot(b).abs() < a.cross(b) {
        expect a.cross(b) >= found.first.cross(found.second).abs()
      }
    }
  }
}
