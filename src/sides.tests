import ./grid { spot }

test "a side passes the points within the slack of it, apart from its ends" {
  side = Side { from: spot(10, 10), to: spot(10, extent) }
  expect side.passes(spot(each(8, 10, 12), each(11, extent - 1)))
  expect not side.passes(spot(each(7, 13), 500))
  expect not side.passes(spot(10, each(9, 10, extent)))
}

test "sides that only touch don't cross" {
  side = Side { from: spot(0, 0), to: spot(extent, extent) }
  expect side.crosses(Side { from: spot(9, 0), to: spot(4, 5) })
  expect not side.crosses(Side { from: spot(9, 0), to: spot(5, 5) })
  expect not side.crosses(side.reversed())
}

type Step = Int where -3 <= it <= 3

// A wandering line has runs that are apart, and so boxes that are skipped.
test "the index misses no side that a side crosses, or whose end it passes" (
  steps: [(Step, Step); 40],
) {
  scale = each(1, 7, extent / 256)
  var line = List<Side>(), at = spot(128 * scale, 128 * scale)
  for (x, y) in steps {
    line.push(Side { from: at, to: at.plus(spot(x * scale, y * scale)) })
    at = line[line.size - 1].to
  }

  index = SideIndex(line)
  for side in line {
    near = index.near(side.from.in_steps(), side.to.in_steps())
    for other in line {
      if side.crosses(other) or side.passes(other.from) or side.from == other.to {
        expect near.has(other)
      }
    }
  }
}

test "the index tells apart long sides that are slanted and close together" {
  zigzag = List.filled_by(1001, i => spot(100 * i + i % 2 * 1_000_000, i % 2 * 1_000_000))
  line = List.filled_by(1000, i => Side { from: zigzag[i], to: zigzag[i + 1] })
  expect SideIndex(line).near(zigzag[500].in_steps(), zigzag[501].in_steps()).size <= 24
}
