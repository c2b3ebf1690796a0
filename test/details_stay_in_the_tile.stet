// Has the built program draw hooves, stripes and a dot as artwork, and reads them back.
import error
import exec { any_argument }
import io
import /src/plane { point }
import ./helpers/written_artwork { WrittenArtwork }

const fish: Str = embed "../examples/fish.svg"
const cat: Str = embed "../examples/cat.svg"
const brick = "0 0\n200 0\n200 100\n0 100\n"

const pig = """
  <svg xmlns="http://www.w3.org/2000/svg" viewBox="0 0 400 320" fill="none" stroke="#333">
  <path d="M20 120 L90 50 H300 L360 110 V280 H292 V190 H288 V280 H220 V200 H180 V280 H122 V190 H118 V280 H60 V170 Z"/>
  <path d="M228 255 H352 M68 255 H172"/></svg>
  """

// Fails if any detail is outside its tile.
fn artwork(sketch: Str, kind: Str = "tile", size: Int = 200, pick: Int = 1) -> WrittenArtwork {
  program = Env.get("PROGRAM") else panic("stet test sets it")
  io.save("sketch", sketch)
  written = written_artwork.read(
    exec.output(
      "{program} sketch --draw {any_argument(kind)} --size {size} --pick {pick}",
      timeout: 10m,
    )
  )
  if written.detail_fault() is some(fault) { fail error.other("{kind} {pick}: {fault}") }
  written
}

fn check(holds: Bool, rule: Str) {
  if not holds { fail error.other("it's not so that {rule}") }
}

fn check_hooves(kind: Str) {
  written = artwork(pig, kind, pick: 2)
  [a, b, c, d] = written.details else fail error.other("{written.details.size} hooves")
  check(
    [a[a.size - 1], b[0], c[c.size - 1], d[0]].all(at => written.has_on_edge(at)),
    "a hoof line stops at one leg's edge, and starts again on the next",
  )
}

fn check_brick(top: Int, bottom: Int) {
  [stripe] = artwork("{brick}\n100 {top}\n100 {bottom}\n").details
    else fail error.other("the stripe isn't one line")
  (first, last) = (stripe[0], stripe[stripe.size - 1])
  check(
    (first - point(105, 5)).length() < 0.01 and (last - point(105, 105)).length() < 0.01,
    "the stripe from {first.y} to {last.y} goes from the brick's top to its bottom",
  )
}

fn check_striped_cat() {
  (plain, striped) = (artwork(cat), artwork(cat.replace("</svg>", "<path d='M200 10V310'/></svg>")))
  stripes = striped.details[plain.details.size..]
  check(
    not stripes.is_empty()
      and stripes.all(
        line => striped.has_on_edge(line[0]) and striped.has_on_edge(line[line.size - 1])
      ),
    "a stripe across the cat ends on its edge",
  )
}

fn main() {
  for kind in ["tile", "page", "repeat"] { check_hooves(kind) }
  check(artwork(fish, size: 1000).details.size == 13, "the ray of the lower fin is cut in two")
  check_brick(0, 100)
  check_brick(-10, 110)
  check_striped_cat()

  // These are the fish's 12 details, with the fin's ray in two parts.
  tapped =
    artwork(fish.replace(`<circle cx="84" cy="146" r="8" fill="#333"/>`, "<path d='M84 146 h0'/>"))
  check(tapped.details.size == 13, "an eye that's one tap of the pen is on the tile")
}
