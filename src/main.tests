// These tests run the real main on a simulated machine.
import server/scenarios { CommandResult, run_command }

const kite = "0 0\n4 -2\n10 0\n4 3\n"

fn with_tool(scene: fn()) {
  scenarios.run(main, autostart: false, files: [("kite", kite)], scene)
}

test "a sketch is read from a file or from standard input, as points or as SVG" with scenarios {
  with_tool(() => {
    options = "--effort quick --scheme half-turn -n 1"
    from_file = run_command("kite {options}")
    expect from_file.stdout.starts_with("1. half_turn 0.")
    expect run_command("- {options}", input: kite) == from_file
    expect run_command("- {options}", input: `<svg><path d="M0 0l4-2 6 2-6 3z"/></svg>`)
      == from_file
  })
}

test "each kind of failure has its message and exit code" with scenarios {
  with_tool(() => {
    expect run_command("-", input: "0 0\n1 1\n2 2\n")
      == CommandResult { exit_code: 1, stderr: "interlock: the outline encloses no area\n" }
    expect run_command("x")
      == CommandResult { exit_code: 2, stderr: "interlock: \"x\": no such file or folder\n" }
  })
}
