test "blank lines separate strokes, and comments don't" {
  expect read("# a fin\n0 0\n# its tip\n1.5, -2 # here\r\n\n\n3\t4")
    == [Stroke { points: [point(0, 0), point(1.5, -2)] }, Stroke { points: [point(3, 4)] }]
}

test "a line that isn't a point is named" {
  line = each("1", "1 2 3", "1 fish", "nan 1", "1e999 0")
  expect read("0 0\n{line}") fails BadSketch { message: "line 2: expected two numbers, x and y" }
}
