// Rounds points to whole numbers of their last decimal place, and writes exactly those digits. So
// what's checked of such points is true of the drawing.
import ./grid { Spot, spot }
import ./plane { Point }

// Artwork's millimeters have this many places. That keeps edges far nearer than the 0.01 mm that's
// asked, even at the far side of a large page.
pub const artwork_places = 6

pub fn rounded(at: Point, places: Size) -> Spot {
  scaled = at * F64(10.pow(places))
  spot(grid.whole(scaled.x), grid.whole(scaled.y))
}

pub fn pairs(points: [Spot], places: Size) -> Text {
  points.map(at => "{decimal(at.x, places)},{decimal(at.y, places)}").join(" ")
}

// Puts the decimal point back, with no float to round it again.
fn decimal(digits: Int, places: Size) -> Text {
  (size, one) = (digits.abs(), 10.pow(places))
  "{if digits < 0 { "-" } else { "" }}{size / one}.{(size % one).zero_pad(places)}"
}
