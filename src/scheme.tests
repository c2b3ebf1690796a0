fn frame_of(scheme: Scheme, numbers: [i16; 10]) -> Frame {
  var free = [spot(0, 0); 5]
  for i in 0..5 { free[i] = spot(numbers[2 * i], numbers[2 * i + 1]) }
  Frame(scheme, free)
}

test "each move lays an edge's two corners on its partner's" (scheme: Scheme, numbers: [i16; 10]) {
  frame = frame_of(scheme, numbers)
  for edge in 0..scheme.edge_count() {
    Pairing { partner, turn } = scheme.pairing(edge)
    move = frame.moves[edge]
    landed = (move.apply(frame.corners[edge]), move.apply(frame.corners[edge + 1]))
    (start, end) = (frame.corners[partner], frame.corners[partner + 1])
    expect landed == if turn.flips() { (start, end) } else { (end, start) }
  }
}

test "no move stretches a tile on its scheme's grid" {
  scheme = each(Scheme.all)
  for edge in 0..scheme.edge_count() {
    for at in [spot(1_000_000, 0), spot(0, 1_000_000), spot(1_000_000, 1_000_000)] {
      turned = scheme.pairing(edge).turn.apply(at)
      expect (scheme.grid.to_plane(turned).length() - scheme.grid.to_plane(at).length()).abs()
        < 1e-12
    }
  }
}

test "a scheme's code and its flips agree with its pairings" {
  scheme = each(Scheme.all)
  var flips = 0, slides = 0
  for edge in 0..scheme.edge_count() {
    if scheme.pairing(edge).turn.flips() { flips += 1 }
    if scheme.pairing(edge).turn == :no_turn { slides += 1 }
  }

  expect flips == scheme.code.count("G") and slides == scheme.code.count("T")
  expect scheme.has_flips() == (flips > 0)
}

test "the pairings come around again after the scheme's cycle" {
  scheme = each(Scheme.all)
  count = scheme.edge_count()
  for edge in 0..count {
    Pairing { partner, turn } = scheme.pairing(edge)
    expect scheme.pairing((edge + scheme.cycle_length()) % count)
      == to((partner + scheme.cycle_length()) % count, turn)
  }
}
