// These tests run the real main on a simulated machine.
import exec { Script, ScriptStep }
import json
import sim
import tasks
import server/scenarios { HostProcess, run_command, start_command, write_file }

with scenarios

const yacht = """
  \{
    "sensors": [\{"name": "heading"}, \{"name": "wind", "stale_after_ms": 60000}],
    "helpers": [
      \{"name": "target", "run": "./target", "inputs": ["true_wind"], "outputs": ["target_speed"]},
      \{"name": "solve", "run": "./solve", "inputs": ["heading", "wind"], "outputs": ["true_wind"]},
      \{"name": "tide", "run": "./tide", "inputs": ["heading"], "outputs": ["drift"]}
    ]
  }
  """

// Runs a scene on a machine that has this plan in the file `plan`.
pub fn on_board(plan: Str, scene: fn()) {
  scenarios.run(main, autostart: false, files: [("plan", plan)], scene)
}

test "a plan is printed in dependency order" {
  on_board(yacht, () => {
    expect run_command("--check plan").stdout.lines() == [
      "sensors: heading wind",
      "solve: heading wind -> true_wind",
      "target: true_wind -> target_speed",
      "tide: heading -> drift",
    ]
  })
}

fn refusal(from: Str, to: Str) -> Text {
  write_file("edited", yacht.replace(from, to))
  result = run_command("edited")
  expect result.exit_code == 2 and result.stdout == ""
  result.stderr
}

test "a mistake in the plan is explained" {
  on_board(yacht, () => {
    expect refusal(`["heading"]`, `["depth"]`)
      == "samemoment: edited: tide needs depth, which nothing provides\n"
    expect refusal("60000", "0").contains("must be above 0")
    expect refusal("stale_after_ms", "stale_ms").contains("isn't allowed here")
    expect refusal("drift", "a=b").contains("must be letters")
    expect refusal(`["drift"]`, "[]").contains("needs at least one name")
    expect refusal("./tide", " ").contains("must be a shell command")
    expect run_command("missing").exit_code == 2
  })
}

// The steps of a helper that expects each question in turn, and takes 100 ms over its answer.
fn answers(exchanges: [(Str, Str)]) -> List<ScriptStep> {
  var steps = List<ScriptStep>()
  for (question, answer) in exchanges {
    steps.extend([:read_until("{question}\n"), :sleep(100ms), :stdout("{answer}\n")])
  }

  steps
}

fn install(command: Text, steps: [ScriptStep]) {
  Exec.register("/bin/sh", Script { steps: steps + [:read_to_end] }, [command])
}

// Helpers that can answer for heading=90 wind=10.
fn install_helpers() {
  install("./solve", answers([("1 90 10", "1 100")]))
  install("./target", answers([("1 100", "1 7.5")]))
  install("./tide", answers([("1 90", "1 0.2")]))
}

// Each row's set and values, without their names and ages.
fn rows(output: Str) -> List<Text> {
  output.lines().map(line => summary(line) catch e { panic("{line}: {e}") })
}

fn summary(line: Str) -> Text {
  row = json.parse(line)
  var values = List<Text>()
  for name in ["heading", "wind", "true_wind", "target_speed", "drift"] {
    cell = row.at("values").at(name)
    values.push(cell.at("unavailable").opt_text() else "{cell.at("value").float()}")
  }

  "{row.at("set").int()}: {values.join(", ")}"
}

fn feed(program: HostProcess, line: Str, then_wait: Duration) {
  program.type_text("{line}\n")
  _ = tasks.sleep(then_wait)
}

test "the last readings get their row before the program ends" {
  on_board(yacht, () => {
    install_helpers()
    result = run_command("plan", input: "heading=90 wind=10\n")
    expect result.exit_code == 0 and result.stderr == ""
    expect rows(result.stdout) == ["1: 90, 10, 100, 7.5, 0.2"]
    expect 200 <= json.parse(result.stdout).at("age_ms").int() < 300
  })
}

test "during a quick turn, sets are skipped and none is mixed with another" {
  on_board(yacht, () => {
    install("./solve", answers([("1 90 10", "1 100"), ("2 120 10", "2 130")]))
    install("./target", answers([("1 100", "1 7.5"), ("2 130", "2 8")]))
    install("./tide", answers([("1 90", "1 0.2"), ("2 120", "2 0.3")]))
    program = start_command("plan")
    feed(program, "heading=90 wind=10", 100ms)
    for heading in [100, 110, 120] { feed(program, "heading={heading}", 10ms) }
    program.close_input()
    expect program.wait_for_exit(1m) == 0
    expect rows(program.stdout()) == ["1: 90, 10, 100, 7.5, 0.2", "4: 120, 10, 130, 8, 0.3"]
  })
}

test "a crash blanks the values that depend on it, until the helper is back" {
  on_board(yacht, () => {
    install_helpers()
    Exec.register_once("/bin/sh", Script { code: 3 }, ["./solve"])
    program = start_command("plan")
    feed(program, "heading=90 wind=10", 5s)
    crash = "solve: exited with code 3"
    expect rows(program.stdout())
      == ["1: 90, 10, {crash}, {crash}, 0.2", "1: 90, 10, 100, 7.5, 0.2"]
    expect program.stderr() == "samemoment: {crash}\n"
  })
}

test "the other values keep pace with the readings while a helper is down or silent" {
  on_board(yacht, () => {
    install_helpers()
    exchanges = List.filled_by(70, n => ("{n + 1} {n}", "{n + 1} {n * 2}"))
    install("./tide", answers(exchanges.map(((question, answer)) => (question[..], answer[..]))))
    is_silent = each(true, false)
    Exec.register("/bin/sh", Script { steps: if is_silent { [:read_to_end] } else { [] } }, [
      "./solve",
    ])

    // This lasts through a timeout, a kill and a restart. Only the first row may be held up.
    program = start_command("plan")
    for heading in 0..70 {
      feed(program, "heading={heading} wind=10", if heading == 0 { 1100ms } else { 200ms })
      newest = rows(program.stdout().lines().last() else "").join("")
      expect newest.starts_with("{heading + 1}: {heading}, 10, solve: ")
      expect newest.ends_with(", {heading * 2}")
    }
  })
}

test "a helper that hangs is stopped before another takes its place" {
  on_board(yacht, () => {
    install_helpers()
    install("./tide", answers([("2 90", "2 0.2")]))
    Exec.register_once("/bin/sh", Script { steps: [:sleep(24h)] }, ["./tide"])
    program = start_command("plan")
    feed(program, "heading=90 wind=10", 10900ms)
    expect Exec.signals.is_empty()
    _ = tasks.sleep(500ms)
    expect Exec.signals.has(:term)
    _ = tasks.sleep(1s)
    expect rows(program.stdout())
      == ["tide: didn't answer in time", "tide: hung", "0.2"].map(drift => {
        "1: 90, 10, 100, 7.5, {drift}"
      })
  })
}

test "a sensor that falls silent is noticed without any new readings" {
  on_board(yacht, () => {
    install_helpers()
    program = start_command("plan")
    feed(program, "heading=90 wind=10", 61s)
    stale = "wind: the reading is too old"
    expect rows(program.stdout())
      == ["1: 90, 10, 100, 7.5, 0.2", "1: 90, {stale}, {stale}, {stale}, 0.2"]
  })
}

test "a reading that goes stale while a helper works isn't shown, and nor is what came of it" {
  on_board(yacht, () => {
    install_helpers()
    install("./target", [:read_until("1 100\n"), :sleep(700ms), :stdout("1 7.5\n")])
    write_file("plan", yacht.replace("60000", "200"))
    program = start_command("plan")
    for wind in 10..30 { feed(program, "heading=90 wind={wind}", 50ms) }
    stale = "wind: the reading is too old"
    expect rows(program.stdout()).first() == "1: 90, {stale}, {stale}, {stale}, 0.2"
  })
}

test "waiting out one helper's timeout doesn't blank a sensor that's still reporting" {
  on_board(yacht, () => {
    install("./solve", answers([("1 90 10", "1 100"), ("2 90 11", "2 101")]))
    install("./target", answers([("1 100", "1 7.5"), ("2 101", "2 7.6")]))
    install("./tide", [])
    write_file("plan", yacht.replace("60000", "500"))
    program = start_command("plan")
    feed(program, "heading=90 wind=10", 100ms)
    for _ in 0..15 { feed(program, "heading=90 wind=11", 100ms) }
    shown = rows(program.stdout())
    expect not shown.is_empty()
    for row in shown {
      expect row.ends_with(": 90, 11, 101, 7.6, tide: didn't answer in time")
    }
  })
}

test "a failing helper doesn't blank a sensor in the row that waits for a paced display" {
  pace = each(200ms, 700ms, 1500ms)
  turn_at = each(7, 14, 21)
  on_board(yacht, () => {
    install("./solve", answers([("1 90 10", "1 100"), ("2 91 10", "2 100")]))
    install("./target", answers([("1 100", "1 7.5")]))
    install("./tide", answers([("1 90", "1 0.2")]))
    write_file("plan", yacht.replace("60000", "500"))
    program = start_command("--pace {pace} plan")
    for line in 1..=110 {
      feed(program, "heading={if line < turn_at { 90 } else { 91 }} wind=10", 50ms)
    }

    shown = rows(program.stdout())
    for row in shown { expect row.contains(", 10, 100, 7.5, ") }
    expect shown.last()?.ends_with("tide: didn't answer in time") == true
  })
}

test "a reason is shown up to 200 characters, and its helper keeps running" {
  (length, ending) = each((200, ""), (201, "..."), (400_000, "..."))
  on_board(yacht, () => {
    install_helpers()
    install("./tide", answers([("1 90", "1 error {"é".repeat(length)}")]))
    program = start_command("plan")
    feed(program, "heading=90 wind=10", 5s)
    expect rows(program.stdout()) == ["1: 90, 10, 100, 7.5, tide: {"é".repeat(200)}{ending}"]
    expect Exec.calls.size == 3
  })
}

test "a signal or a display that goes away stops the helpers" {
  on_board(yacht, () => {
    install_helpers()
    install("./tide", [:sleep(24h)])
    program = start_command("plan")
    is_signaled = each(true, false)
    if not is_signaled { program.close_output() }
    feed(program, "heading=90 wind=10", 500ms)
    if is_signaled { program.signal(:term) }
    expect program.wait_for_exit(5s) == if is_signaled { 143 } else { 141 }
    expect Exec.signals.has(:term) and program.stderr() == ""
  })
}

test "a paced display gets only the newest row, and its age includes the wait" {
  on_board(yacht, () => {
    install_helpers()
    program = start_command("--pace 5s plan")
    for _ in 0..3 { feed(program, "heading=90 wind=10", 1s) }
    program.close_input()
    expect program.wait_for_exit(3s) == 0
    expect rows(program.stdout()) == ["1: 90, 10, 100, 7.5, 0.2", "3: 90, 10, 100, 7.5, 0.2"]
    expect 3200 <= json.parse(program.stdout().lines()[1]).at("age_ms").int() < 3300
  })
}

test "a reading that goes stale while its row waits for a paced display isn't shown" {
  on_board(yacht, () => {
    install_helpers()
    write_file("plan", yacht.replace("60000", "1000"))
    program = start_command("--pace 1200ms plan")
    feed(program, "heading=90 wind=10", 300ms)
    feed(program, "heading=90 wind=10", 700ms)

    // The row for this set is still being worked on when the display is ready for another.
    feed(program, "heading=91", 600ms)
    stale = "wind: the reading is too old"
    expect rows(program.stdout())
      == ["1: 90, 10, 100, 7.5, 0.2", "2: 90, {stale}, {stale}, {stale}, 0.2"]
  })
}

test "whichever helpers die or hang, each number belongs to its row's readings" {
  on_board(yacht, () => {
    install("./solve", answers([("1 90 10", "1 100"), ("2 120 10", "2 130")]))
    install("./target", answers([("1 100", "1 7.5"), ("2 130", "2 8")]))
    install("./tide", answers([("1 90", "1 0.2"), ("2 120", "2 0.3")]))
    program = simulate(() => {
      running = start_command("plan")
      feed(running, "heading=90 wind=10", 150ms)
      feed(running, "heading=120", 3s)
      running.close_input()
      _ = running.wait_for_exit(1h)
      running
    })

    shown = rows(program.stdout())
    for row in shown {
      expect agrees(row, "1: 90, 10, 100, 7.5, 0.2") or agrees(row, "2: 120, 10, 130, 8, 0.3")
    }

    // The simulation also strikes the coordinator and its streams. Short of that, it has to see the
    // readings through.
    match program.exit_code() {
      some(0) => expect shown.last()?.starts_with("2: 120") == true
      some(1) => expect program.stderr().contains("standard output")
        or program.stderr().contains("can't read the readings")
      some(2) => expect shown.is_empty() and program.stderr().contains(`"plan" can't be read`)
      else => expect program.exit_code() is some(137 | 143)  // It was sent SIGKILL or SIGTERM.
    }
  })
}

// Whether each value in the row is the right one, or else is missing because of a helper.
fn agrees(row: Str, right: Str) -> Bool {
  cells = row.split_text(", ").list()
  every at, expected in right.split_text(", ").list() {
    cells[at] == expected or (at >= 2 and cells[at].cut(':').0 is "solve" | "target" | "tide")
  }
}
