test "a color is read in either case, and written back" (color: Color) {
  expect Color.read("{color}") == color and Color.read("{color}".upper_ascii()) == color
}

test "anything but # and six hex digits isn't a color" {
  text =
    each("", "#", "#abc", "aa0000", "#aa00000", "#0aa0000", "#gg0000", "#+a0000", "red", " #aa0000")
  expect Color.read(text) is none
}
