// Has the built program draw every tile that it finds, at each effort, and checks the sheets as
// they're written.
import error
import exec { any_argument }
import io
import ./helpers/written_sheet

const fish: Str = embed "../examples/fish.svg"
const bird: Str = embed "../examples/bird.svg"
const cat: Str = embed "../examples/cat.svg"

fn check(name: Str, sketch: Str, effort: Str) {
  program = Env.get("PROGRAM") else panic("stet test sets it")
  io.save("sketch", sketch)
  svg = exec.output("{program} sketch -n 420 --effort {any_argument(effort)}", timeout: 10m)
  (count, faults) = (written_sheet.rows(svg).size, written_sheet.faults(svg))
  if count < 10 or not faults.is_empty() {
    fail error.other("{name}, {effort}: {count} tiles, {faults}")
  }
}

fn main() {
  check("fish", fish, "quick")
  check("bird", bird, "normal")
  check("cat", cat, "thorough")
}
