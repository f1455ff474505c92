// These tests run the real main on a simulated machine.
import exec { Script, ScriptStep }
import json
import sim
import tasks
import server/scenarios { HostProcess, run_command, start_command, write_file }

with scenarios

const yacht = """
  \{
    "sensors": [\{"name": "heading"}, \{"name": "wind", "stale_after_ms": 60000}],
    "helpers": [
      \{"name": "target", "run": "./target", "inputs": ["true_wind"], "outputs": ["target_speed"]},
      \{"name": "solve", "run": "./solve", "inputs": ["heading", "wind"], "outputs": ["true_wind"]},
      \{"name": "tide", "run": "./tide", "inputs": ["heading"], "outputs": ["drift"]}
    ]
  }
  """

// Runs a scene on a machine that has this plan in the file `plan`.
pub fn on_board(plan: Str, scene: fn()) {
  scenarios.run(main, autostart: false, files: [("plan", plan)], scene)
}

test "a plan is printed in dependency order" {
  on_board(yacht, () => {
    expect run_command("--check plan").stdout.lines() == [
      "sensors: heading wind",
      "solve: heading wind -> true_wind",
      "target: true_wind -> target_speed",
      "tide: heading -> drift",
    ]
  })
}

fn refusal(from: Str, to: Str) -> Text {
  write_file("edited", yacht.replace(from, to))
  result = run_command("edited")
  expect result.exit_code == 2 and result.stdout == ""
  result.stderr
}

test "a mistake in the plan is explained" {
  on_board(yacht, () => {
    expect refusal(`["heading"]`, `["depth"]`)
      == "samemoment: edited: tide needs depth, which nothing provides\n"
    expect refusal("60000", "0").contains("must be above 0")
    expect refusal("stale_after_ms", "stale_ms").contains("isn't allowed here")
    expect refusal("drift", "a=b").contains("must be letters")
    expect refusal(`["drift"]`, "[]").contains("needs at least one name")
    expect refusal("./tide", " ").contains("must be a shell command")
    expect run_command("missing").exit_code == 2
  })
}

// The steps of a helper that expects each question in turn, and takes 100 ms over its answer.
fn answers(exchanges: [(Str, Str)]) -> List<ScriptStep> {
  var steps = List<ScriptStep>()
  for (question, answer) in exchanges {
    steps.extend([:read_until("{question}\n"), :sleep(100ms), :stdout("{answer}\n")])
  }

  steps
}

fn install(command: Text, steps: [ScriptStep]) {
  Exec.register("/bin/sh", Script { steps: steps + [:read_to_end] }, [command])
}

// Helpers that can answer for heading=90 wind=10.
fn install_helpers() {
  install("./solve", answers([("1 90 10", "1 100")]))
  install("./target", answers([("1 100", "1 7.5")]))
  install("./tide", answers([("1 90", "1 0.2")]))
}

// Each row's set and values, without their names and ages.
fn rows(output: Str) -> List<Text> {
  output.lines().map(line => summary(line) catch e { panic("{line}: {e}") })
}

fn summary(line: Str) -> Text {
  row = json.parse(line)
  var values = List<Text>()
  for name in ["heading", "wind", "true_wind", "target_speed", "drift"] {
    cell = row.at("values").at(name)
    values.push(cell.at("unavailable").opt_text() else "{cell.at("value").float()}")
  }

  "{row.at("set").int()}: {values.join(", ")}"
}

fn feed(program: HostProcess, line: Str, then_wait: Duration) {
  program.type_text("{line}\n")
  _ = tasks.sleep(then_wait)
}

test "a sensor that falls silent is noticed without any new readings" {
  on_board(yacht, () => {
    install_helpers()
    program = start_command("plan")
    feed(program, "heading=90 wind=10", 61s)
    stale = "wind: the reading is too old"
    expect rows(program.stdout())
      == ["1: 90, 10, 100, 7.5, 0.2", "1: 90, {stale}, {stale}, {stale}, 0.2"]
  })
}

test "a reading that goes stale while a helper works isn't shown, and nor is what came of it" {
  on_board(yacht, () => {
    install_helpers()
    install("./target", [:read_until("1 100\n"), :sleep(700ms), :stdout("1 7.5\n")])
    write_file("plan", yacht.replace("60000", "200"))
    program = start_command("plan")
    for wind in 10..30 { feed(program, "heading=90 wind={wind}", 50ms) }
    stale = "wind: the reading is too old"
    expect rows(program.stdout()).first() == "1: 90, {stale}, {stale}, {stale}, 0.2"
  })
}

test "waiting out one helper's timeout doesn't blank a sensor that's still reporting" {
  on_board(yacht, () => {
    install("./solve", answers([("1 90 10", "1 100"), ("2 90 11", "2 101")]))
    install("./target", answers([("1 100", "1 7.5"), ("2 101", "2 7.6")]))
    install("./tide", [])
    write_file("plan", yacht.replace("60000", "500"))
    program = start_command("plan")
    feed(program, "heading=90 wind=10", 100ms)
    for _ in 0..15 { feed(program, "heading=90 wind=11", 100ms) }
    shown = rows(program.stdout())
    expect not shown.is_empty()
    for row in shown {
      expect row.ends_with(": 90, 11, 101, 7.6, tide: didn't answer in time")
    }
  })
}

test "a failing helper doesn't blank a sensor in the row that waits for a paced display" {
  pace = each(200ms, 700ms, 1500ms)
  turn_at = each(7, 14, 21)
  on_board(yacht, () => {
    install("./solve", answers([("1 90 10", "1 100"), ("2 91 10", "2 100")]))
    install("./target", answers([("1 100", "1 7.5")]))
    install("./tide", answers([("1 90", "1 0.2")]))
    write_file("plan", yacht.replace("60000", "500"))
    program = start_command("--pace {pace} plan")
    for line in 1..=110 {
      feed(program, "heading={if line < turn_at { 90 } else { 91 }} wind=10", 50ms)
    }

    shown = rows(program.stdout())
    for row in shown { expect row.contains(", 10, 100, 7.5, ") }
    expect shown.last()?.ends_with("tide: didn't answer in time") == true
  })
}

test "a signal or a display that goes away stops the helpers" {
  on_board(yacht, () => {
    install_helpers()
    install("./tide", [:sleep(24h)])
    program = start_command("plan")
    is_signaled = each(true, false)
    if not is_signaled { program.close_output() }
    feed(program, "heading=90 wind=10", 500ms)
    if is_signaled { program.signal(:term) }
    expect program.wait_for_exit(5s) == if is_signaled { 143 } else { 141 }
    expect Exec.signals.has(:term) and program.stderr() == ""
  })
}

test "a paced display gets only the newest row, and its age includes the wait" {
  on_board(yacht, () => {
    install_helpers()
    program = start_command("--pace 5s plan")
    for _ in 0..3 { feed(program, "heading=90 wind=10", 1s) }
    program.close_input()
    expect program.wait_for_exit(3s) == 0
    expect rows(program.stdout()) == ["1: 90, 10, 100, 7.5, 0.2", "3: 90, 10, 100, 7.5, 0.2"]
    expect 3200 <= json.parse(program.stdout().lines()[1]).at("age_ms").int() < 3300
  })
}

test "a reading that goes stale while its row waits for a paced display isn't shown" {
  on_board(yacht, () => {
    install_helpers()
    write_file("plan", yacht.replace("60000", "1000"))
    program = start_command("--pace 1200ms plan")
    feed(program, "heading=90 wind=10", 300ms)
    feed(program, "heading=90 wind=10", 700ms)

    // The row for this set is still being worked on when the display is ready for another.
    feed(program, "heading=91", 600ms)
    stale = "wind: the reading is too old"
    expect rows(program.stdout())
      == ["1: 90, 10, 100, 7.5, 0.2", "2: 90, {stale}, {stale}, {stale}, 0.2"]
  })
}
