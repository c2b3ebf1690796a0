import html { Tag }
import random
import ./scheme { Scheme }
import ./search
import ./svg_drawing
import ./svg_numbers
import ./svg_path
import ./track { Track }

const cat: Str = embed "../examples/cat.svg"

fn tags_for(schemes: [Scheme], count: Int) -> List<Tag> {
  drawing = Sketch(svg_drawing.read(cat))
  best = candidate.rank(search.candidates(Track(drawing), schemes, :quick), count)
  html.tokens(draw(drawing, best))
    .filter_map(token => if token is :start(tag) { tag } else { none })
}

test "the field that's written has no gaps and no overlaps" {
  tags = tags_for([each(Scheme.all)], 1)
  group = tags.find_where(tag => tag.get("id") == "tile1") else panic("the tile is defined")
  ring = svg_path.read(tags[group + 1].get("d") else "")[0].points
  copies = tags.filter(tag => tag.get("href") == "#tile1").map(tag => {
    numbers =
      svg_numbers.read_all((tag.get("transform") else "").trim_prefix("matrix(").trim_suffix(")"))
    [a, b, c, d, e, f] = numbers else panic("a matrix has six numbers")
    ring.map(at => point(a * at.x + c * at.y + e, b * at.x + d * at.y + f))
  })

  var rng = random.new(1)
  for _ in 0..300 {
    at = point(rng.float() * F64(field_width), rng.float() * F64(field_height))
    expect copies.count(placed => plane.contains(placed, at)) == 1
  }
}

test "each tile has a field of its own, beside the same sketch" {
  tags = tags_for([:slide, :half_turn, :third_turn], 3)
  expect tags.filter_map(tag => tag.get("id")) == ["panel", "window", "tile1", "tile2", "tile3"]

  // The sketch is drawn once by itself, and once under the tile.
  sketched = tags.first_where(tag => tag.name == "path")?.get("d")
  expect tags.count(tag => tag.get("d") == sketched) == 6
}
