// Reads a sketch that has one point on each line, as "x y" or "x,y". A blank line ends a stroke,
// and # starts a comment.
import ./plane { Point, point }
import ./sketch { BadSketch, Stroke }

pub fn read(text: Str) -> List<Stroke> {
  var strokes = List<Stroke>(), points = List<Point>()
  for index, line in text.lines() {
    (content, comment) = line.cut('#')
    if not content.is_blank() {
      next = read_point(content)
        else fail BadSketch { message: "line {index + 1}: expected two numbers, x and y" }
      points.push(next)
    } else if comment is none and not points.is_empty() {
      strokes.push(Stroke { points: replace(edit points, []) })
    }
  }

  if not points.is_empty() { strokes.push(Stroke { points }) }
  strokes
}

fn read_point(line: Str) -> Point? {
  spaced = line.replace(",", " ")
  [x, y] = spaced.words().list() else return none
  point(try x.to_float(), try y.to_float())
}
