// These are all that a contour can have.
type Places = Size where 2 <= it <= 14

test "a number is written with exactly its digits" (digits: i32, places: Places) {
  (whole, some(fraction)) = decimal(digits, places).cut('.') else panic("it has a point")
  expect fraction.size == places
  expect "{whole}{fraction}".to_int() == Int(digits)
}

test decimal {
  -5, 2     => "-0.05"
  0, 2      => "0.00"
  43_000, 3 => "43.000"
}
