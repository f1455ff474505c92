// Sets that pass through helpers which are slow, crash, hang or give bad answers.
import exec { Script }
import tasks
import server/scenarios { run_command, start_command }
import ../main { on_board }
import ./plans { helper, plan_of, sensor }
import ./stage { feed, rows_in, script, summaries, to_any_questions }
import ./yacht

with scenarios

test "the last readings get their row before the program ends" {
  on_board(yacht.plan(), () => {
    yacht.script_helpers()
    result = run_command("plan", input: "heading=90 wind=10\n")
    expect result.exit_code == 0 and result.stderr == ""
    expect summaries(result.stdout) == ["1: 90, 10, 100, 7.5, 0.2"]
    row = rows_in(result.stdout)[0]
    expect row.names() == ["heading", "wind", "true_wind", "target_speed", "drift"]
    expect 200 <= row.age_ms < 300
  })
}

test "during a quick turn, sets are skipped and none is mixed with another" {
  on_board(yacht.plan(), () => {
    script("solve", 100ms, [("1 90 10", "1 100"), ("2 120 10", "2 130")])
    script("target", 100ms, [("1 100", "1 7.5"), ("2 130", "2 8")])
    script("tide", 100ms, [("1 90", "1 0.2"), ("2 120", "2 0.3")])
    program = start_command("plan")
    feed(program, "heading=90 wind=10", 100ms)
    for heading in [100, 110, 120] { feed(program, "heading={heading}", 10ms) }
    program.close_input()
    expect program.wait_for_exit(1m) == 0
    expect summaries(program.stdout()) == ["1: 90, 10, 100, 7.5, 0.2", "4: 120, 10, 130, 8, 0.3"]
  })
}

test "a crash blanks the values that depend on it, until the helper is back" {
  on_board(yacht.plan(), () => {
    yacht.script_helpers()
    Exec.register_once("/bin/sh", Script { code: 3 }, ["./solve"])
    program = start_command("plan")
    feed(program, "heading=90 wind=10", 5s)
    crash = "solve: exited with code 3"
    expect summaries(program.stdout())
      == ["1: 90, 10, {crash}, {crash}, 0.2", "1: 90, 10, 100, 7.5, 0.2"]
    expect program.stderr() == "samemoment: {crash}\n"
  })
}

test "the other values keep pace with the readings while a helper is down or silent" {
  on_board(yacht.plan(), () => {
    yacht.script_helpers()
    exchanges = List.filled_by(70, n => ("{n + 1} {n}", "{n + 1} {n * 2}"))
    script("tide", 100ms, exchanges)
    is_silent = each(true, false)
    Exec.register("/bin/sh", Script { steps: if is_silent { [:read_to_end] } else { [] } }, [
      "./solve",
    ])

    // This lasts through a timeout, a kill and a restart. Only the first row may be held up.
    program = start_command("plan")
    for heading in 0..70 {
      feed(program, "heading={heading} wind=10", if heading == 0 { 1100ms } else { 200ms })
      newest = summaries(program.stdout().lines().last() else "").join("")
      expect newest.starts_with("{heading + 1}: {heading}, 10, solve: ")
      expect newest.ends_with(", {heading * 2}")
    }
  })
}

test "a helper that hangs is stopped before another takes its place" {
  on_board(yacht.plan(), () => {
    yacht.script_helpers()
    script("tide", 100ms, [("2 90", "2 0.2")])
    Exec.register_once("/bin/sh", Script { steps: [:sleep(24h)] }, ["./tide"])
    program = start_command("plan")
    feed(program, "heading=90 wind=10", 10900ms)
    expect Exec.signals.is_empty()
    _ = tasks.sleep(500ms)
    expect Exec.signals.has(:term)
    _ = tasks.sleep(1s)
    expect summaries(program.stdout())
      == ["tide: didn't answer in time", "tide: hung", "0.2"].map(drift => {
        "1: 90, 10, 100, 7.5, {drift}"
      })
  })
}

test "a reason is shown up to 200 characters, and its helper keeps running" {
  (length, ending) = each((200, ""), (201, "..."), (400_000, "..."))
  on_board(yacht.plan(), () => {
    yacht.script_helpers()
    script("tide", 100ms, [("1 90", "1 error {"é".repeat(length)}")])
    program = start_command("plan")
    feed(program, "heading=90 wind=10", 5s)
    expect summaries(program.stdout()) == ["1: 90, 10, 100, 7.5, tide: {"é".repeat(200)}{ending}"]
    expect Exec.calls.size == 3
  })
}

test "an answer without a number for each output blanks them all, and its helper keeps running" {
  on_board(plan_of([sensor("a")], [helper("x", "a", "p q")]), () => {
    script("x", 0ms, [("1 1", "1 1"), ("2 2", "2 1 nan"), ("3 3", "3 1 2")])
    program = start_command("plan")
    for a in 1..=3 { feed(program, "a={a}", 200ms) }
    bad = "x: didn't answer with 2 numbers"
    expect summaries(program.stdout()) == ["1: 1, {bad}, {bad}", "2: 2, {bad}, {bad}", "3: 3, 1, 2"]
    expect Exec.calls.size == 1 and program.stderr() == ""
  })
}

test "a helper is sent each number in its shortest spelling, which may have an exponent" {
  on_board(plan_of([sensor("a")], [helper("x", "a", "x")]), () => {
    script("x", 0ms, to_any_questions([1e-6, 1e-7, 1e21]))
    program = start_command("plan")
    for a in ["0.000001", "0.0000001", "1e-7", "1000000000000000000000"] {
      feed(program, "a={a}", 200ms)
    }

    expect Exec.stdin_of(0) == "1 0.000001\n2 1e-7\n3 1e+21\n"
    expect summaries(program.stdout())
      == ["1: 0.000001, 0.000001", "2: 1e-7, 1e-7", "3: 1e-7, 1e-7", "4: 1e+21, 1e+21"]
  })
}

test "whichever helpers die or hang, each number belongs to its row's readings" {
  on_board(yacht.plan(), () => {
    script("solve", 100ms, [("1 90 10", "1 100"), ("2 120 10", "2 130")])
    script("target", 100ms, [("1 100", "1 7.5"), ("2 130", "2 8")])
    script("tide", 100ms, [("1 90", "1 0.2"), ("2 120", "2 0.3")])
    program = simulate(() => {
      running = start_command("plan")
      feed(running, "heading=90 wind=10", 150ms)
      feed(running, "heading=120", 3s)
      running.close_input()
      _ = running.wait_for_exit(1h)
      running
    })

    shown = summaries(program.stdout())
    for row in shown {
      expect agrees(row, "1: 90, 10, 100, 7.5, 0.2") or agrees(row, "2: 120, 10, 130, 8, 0.3")
    }

    // The simulation also strikes the coordinator and its streams. Short of that, it has to see the
    // readings through.
    match program.exit_code() {
      some(0) => expect shown.last()?.starts_with("2: 120") == true
      some(1) => expect program.stderr().contains("standard output")
        or program.stderr().contains("can't read the readings")
      some(2) => expect shown.is_empty() and program.stderr().contains(`"plan" can't be read`)
      else => expect program.exit_code() is some(137 | 143)  // It was sent SIGKILL or SIGTERM.
    }
  })
}

// Whether each value in the row is the right one, or else is missing because of a helper.
fn agrees(row: Str, right: Str) -> Bool {
  cells = row.split_text(", ").list()
  every at, expected in right.split_text(", ").list() {
    cells[at] == expected or (at >= 2 and cells[at].cut(':').0 is "solve" | "target" | "tide")
  }
}
