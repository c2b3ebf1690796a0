// Has the built program draw sketches whose details once went wrong, and reads the details back.
import error
import exec { any_argument }
import io
import ./prints { Print }

const fish: Str = embed "../examples/fish.svg"

const pig = """
  <svg xmlns="http://www.w3.org/2000/svg" viewBox="0 0 400 320" fill="none" stroke="#333">
  <path d="M20 120 L90 50 H300 L360 110 V280 H292 V190 H288 V280 H220 V200 H180 V280 H122 V190 H118 V280 H60 V170 Z"/>
  <path d="M228 255 H352 M68 255 H172"/></svg>
  """

// Fails if any detail is outside its tile.
fn artwork(sketch: Str, drawing: Str = "tile", size: Int = 200, pick: Int = 1) -> Print {
  program = Env.get("PROGRAM") else panic("stet test sets it")
  io.save("sketch", sketch)
  written = prints.read(
    exec.output(
      "{program} sketch --draw {any_argument(drawing)} --size {size} --pick {pick}",
      timeout: 10m,
    )
  )
  if written.detail_fault() is some(fault) { fail error.other("{drawing} {pick}: {fault}") }
  written
}

fn check(holds: Bool, rule: Str) {
  if not holds { fail error.other("it's not so that {rule}") }
}

fn check_hooves(drawing: Str) {
  written = artwork(pig, drawing, pick: 2)
  [a, b, c, d] = written.details else fail error.other("{written.details.size} hooves")
  check(
    [a[a.size - 1], b[0], c[c.size - 1], d[0]].all(at => written.has_on_edge(at)),
    "a hoof line stops at one leg's edge, and starts again on the next",
  )
}

fn main() {
  for drawing in ["tile", "page", "repeat"] { check_hooves(drawing) }
  check(artwork(fish, size: 1000).details.size == 13, "the ray of the lower fin is cut in two")
}
