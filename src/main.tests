// The command line, and how the program ends. scenes/ has the other tests of the whole program.
import exec { Script }
import server/scenarios { run_command, start_command, write_file }
import ./scenes/plans { Helper, helper, plan_of, sensor }
import ./scenes/stage { feed }
import ./scenes/yacht

with scenarios

// Runs a scene on a simulated machine that has the real main, and this plan in the file `plan`.
pub fn on_board(plan: Str, scene: fn()) {
  scenarios.run(main, autostart: false, files: [("plan", plan)], scene)
}

test "a plan is printed in dependency order" {
  on_board(yacht.plan(), () => {
    expect run_command("--check plan").stdout.lines() == [
      "sensors: heading wind",
      "solve: heading wind -> true_wind",
      "target: true_wind -> target_speed",
      "tide: heading -> drift",
    ]
  })
}

fn refusal(plan: Str) -> Text {
  write_file("bad", plan)
  result = run_command("bad")
  expect result.exit_code == 2 and result.stdout == ""
  result.stderr
}

test "a mistake in the plan is explained" {
  on_board(yacht.plan(), () => {
    a = sensor("a")
    expect refusal(plan_of([a], [helper("tide", "depth", "drift")]))
      == "samemoment: bad: tide needs depth, which nothing provides\n"
    expect refusal(plan_of([sensor("a", stale_after_ms: 0)])).contains("must be above 0")
    expect refusal(`{"sensors": [{"name": "a", "stale_ms": 500}], "helpers": []}`)
      .contains("isn't allowed here")
    expect refusal(plan_of([a], [helper("x", "a", "a=b")])).contains("must be letters")
    expect refusal(plan_of([a], [helper("x", "a", "")])).contains("needs at least one name")
    expect refusal(plan_of([a], [Helper { ..helper("x", "a", "x"), run: " " }]))
      .contains("must be a shell command")
    expect run_command("missing").exit_code == 2
  })
}

test "a pace that's negative, or isn't a duration, is refused" {
  on_board(yacht.plan(), () => {
    result = run_command("--pace {each("-1s", "soon")} plan", input: "heading=90\n")
    expect result.exit_code == 2 and result.stdout == "" and result.stderr.contains("--pace")
  })
}

test "a signal or a display that goes away stops the helpers" {
  on_board(yacht.plan(), () => {
    yacht.script_helpers()
    Exec.register("/bin/sh", Script { steps: [:sleep(24h)] }, ["./tide"])
    program = start_command("plan")
    is_signaled = each(true, false)
    if not is_signaled { program.close_output() }
    feed(program, "heading=90 wind=10", 500ms)
    if is_signaled { program.signal(:term) }
    expect program.wait_for_exit(5s) == if is_signaled { 143 } else { 141 }
    expect Exec.signals.has(:term) and program.stderr() == ""
  })
}
