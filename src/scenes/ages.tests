// Readings that grow old while a sensor is silent, or a row waits for a helper or the display.
import server/scenarios { start_command }
import ../main { on_board }
import ./plans { plan_of, sensor }
import ./stage { Row, feed, keep_exact_time, play, rows_in, script, summaries }
import ./yacht

with scenarios

test "a sensor that falls silent is noticed without any new readings" {
  on_board(yacht.plan(), () => {
    yacht.script_helpers()
    program = start_command("plan")
    feed(program, "heading=90 wind=10", 61s)
    stale = "wind: the reading is too old"
    expect summaries(program.stdout())
      == ["1: 90, 10, 100, 7.5, 0.2", "1: 90, {stale}, {stale}, {stale}, 0.2"]
  })
}

test "a reading that goes stale while a helper works isn't shown, and nor is what came of it" {
  on_board(yacht.plan(wind_limit_ms: 200), () => {
    yacht.script_helpers()
    script("target", 700ms, [("1 100", "1 7.5")])
    program = start_command("plan")
    for wind in 10..30 { feed(program, "heading=90 wind={wind}", 50ms) }
    stale = "wind: the reading is too old"
    expect summaries(program.stdout()).first() == "1: 90, {stale}, {stale}, {stale}, 0.2"
  })
}

test "waiting out one helper's timeout doesn't blank a sensor that's still reporting" {
  on_board(yacht.plan(wind_limit_ms: 500), () => {
    script("solve", 100ms, [("1 90 10", "1 100"), ("2 90 11", "2 101")])
    script("target", 100ms, [("1 100", "1 7.5"), ("2 101", "2 7.6")])
    script("tide", 0ms, [])
    program = start_command("plan")
    feed(program, "heading=90 wind=10", 100ms)
    for _ in 0..15 { feed(program, "heading=90 wind=11", 100ms) }
    shown = summaries(program.stdout())
    expect not shown.is_empty()
    for row in shown {
      expect row.ends_with(": 90, 11, 101, 7.6, tide: didn't answer in time")
    }
  })
}

test "a paced display gets only the newest row, and its age includes the wait" {
  on_board(yacht.plan(), () => {
    yacht.script_helpers()
    program = start_command("--pace 5s plan")
    for _ in 0..3 { feed(program, "heading=90 wind=10", 1s) }
    program.close_input()
    expect program.wait_for_exit(3s) == 0
    expect summaries(program.stdout()) == ["1: 90, 10, 100, 7.5, 0.2", "3: 90, 10, 100, 7.5, 0.2"]
    expect 3200 <= rows_in(program.stdout())[1].age_ms < 3300
  })
}

test "a reading that goes stale while its row waits for a paced display isn't shown" {
  on_board(yacht.plan(wind_limit_ms: 1000), () => {
    yacht.script_helpers()
    program = start_command("--pace 1200ms plan")
    feed(program, "heading=90 wind=10", 300ms)
    feed(program, "heading=90 wind=10", 700ms)

    // The row for this set is still being worked on when the display is ready for another.
    feed(program, "heading=91", 600ms)
    stale = "wind: the reading is too old"
    expect summaries(program.stdout())
      == ["1: 90, 10, 100, 7.5, 0.2", "2: 90, {stale}, {stale}, {stale}, 0.2"]
  })
}

test "the pace delays the news that a reading is stale" {
  on_board(plan_of([sensor("a", stale_after_ms: 500)]), () => {
    keep_exact_time()
    expect play([(0, "a=1")], 10_000, "--pace 2s").map(Row.in_full)
      == ["0 ms, set 1: 1@0", "2000 ms, set 1: a: the reading is too old"]
  })
}

test "a failing helper doesn't blank a sensor in the row that waits for a paced display" {
  pace = each(200ms, 700ms, 1500ms)
  turn_at = each(7, 14, 21)
  on_board(yacht.plan(wind_limit_ms: 500), () => {
    script("solve", 100ms, [("1 90 10", "1 100"), ("2 91 10", "2 100")])
    script("target", 100ms, [("1 100", "1 7.5")])
    script("tide", 100ms, [("1 90", "1 0.2")])
    program = start_command("--pace {pace} plan")
    for line in 1..=110 {
      feed(program, "heading={if line < turn_at { 90 } else { 91 }} wind=10", 50ms)
    }

    shown = summaries(program.stdout())
    for row in shown { expect row.contains(", 10, 100, 7.5, ") }
    expect shown.last()?.ends_with("tide: didn't answer in time") == true
  })
}
