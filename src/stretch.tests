type Count = Int where 1 <= it <= 20

test "each side is in just one stretch, whose bounds hold both of its ends" (
  corners: [(i8, i8); 20],
  count: Count,
) {
  ring = corners[..count].map(((x, y)) => point(F64(x), F64(y)))
  var side = 0
  for Stretch { first, end, bounds } in split(ring) {
    expect first == side and end > first
    for k in first..=end { expect bounds.squared_gap(ring[k % count]) == 0.0 }
    side = end
  }

  expect side == count
}
