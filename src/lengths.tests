test "a length runs from 1 to 10000, and may have decimals" {
  (text, mm) = each(("1", 1.0), ("62.5", 62.5), ("040", 40.0), ("10000", 1e4), ("10000.00", 1e4))
  expect Length.read(text) == Length { mm }
}

test "a length that's out of range is refused, however slightly" {
  text = each("0", "0.99999999999999999999", "10000.00000000000000001", "10001", "-5")
  expect Length.read(text) is none
}

test "a length is nothing but digits and a point" {
  text = each("", "nan", "inf", "1e2", "1.5e2", "+40", "40mm", "40.", ".5", "4,5", "1.2.3", " 40")
  expect Length.read(text) is none
}

expect PageSize.read("297x420.5")
  == PageSize { width: Length { mm: 297 }, height: Length { mm: 420.5 } }

expect PageSize.read(each("210", "210x", "x297", "210x297x5", "210x0.5", "10001x297", "A4")) is none

test "a kerf runs from 0 to 10, and is written as a length is" {
  (text, mm) = each(("0", 0.0), ("0.00", 0.0), ("0.2", 0.2), ("010", 10.0), ("10.0", 10.0))
  expect Kerf.read(text) == Kerf { mm }
}

expect Kerf.read(each("10.00000000000000000001", "11", "-0", "-0.2", ".2", "1e-1", "nan", ""))
  is none
