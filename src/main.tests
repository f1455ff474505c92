// These tests run the real main on a simulated machine.
import server/scenarios { CommandResult, run_command, write_file }

const yacht = """
  \{
    "sensors": [\{"name": "heading"}, \{"name": "wind", "stale_after_ms": 60000}],
    "helpers": [
      \{"name": "target", "run": "./target", "inputs": ["true_wind"], "outputs": ["target_speed"]},
      \{"name": "solve", "run": "./solve", "inputs": ["heading", "wind"], "outputs": ["true_wind"]},
      \{"name": "tide", "run": "./tide", "inputs": ["heading"], "outputs": ["drift"]}
    ]
  }
  """

fn on_board(scene: fn()) {
  scenarios.run(main, autostart: false, files: [("plan", yacht)], scene)
}

test "a plan is printed in dependency order" with scenarios {
  on_board(() => {
    expect run_command("plan").stdout.lines() == [
      "sensors: heading wind",
      "solve: heading wind -> true_wind",
      "target: true_wind -> target_speed",
      "tide: heading -> drift",
    ]
  })
}

fn refusal(from: Str, to: Str) -> Text {
  write_file("edited", yacht.replace(from, to))
  result = run_command("edited")
  expect result.exit_code == 2 and result.stdout == ""
  result.stderr
}

test "a mistake in the plan is explained" with scenarios {
  on_board(() => {
    expect refusal(`["heading"]`, `["depth"]`)
      == "samemoment: edited: tide needs depth, which nothing provides\n"
    expect refusal("60000", "0").contains("must be above 0")
    expect refusal("stale_after_ms", "stale_ms").contains("isn't allowed here")
    expect refusal("drift", "a=b").contains("must be letters")
    expect refusal(`["drift"]`, "[]").contains("needs at least one name")
    expect refusal("./tide", " ").contains("must be a shell command")
    expect run_command("missing").exit_code == 2
  })
}
