// The time that it takes to start helpers, which has to cost no other helper, value or date.
import exec { Script }
import server/scenarios { start_command }
import ../main { on_board }
import ./plans { Helper, group, helper, member, plan_of, sensor }
import ./stage { feed, keep_exact_time, play, rows_in, script, summaries, to_any_questions }
import ./yacht

with scenarios

// Solve keeps crashing, and one start is slow. Tide takes 100 ms of its 150, so it's never late.
// Nor is the wind ever too old, since it keeps being reported.
fn expect_tide_in_every_row(slow_start: Int, start_time: Duration, reading_gap: Duration) {
  on_board(yacht.plan(wind_limit_ms: 500, tide_timeout_ms: 150), () => {
    yacht.script_helpers()
    Exec.register("/bin/sh", Script { code: 3 }, ["./solve"])
    script("tide", 100ms, to_any_questions(List.filled(50, 0.2)))
    program = simulate(replay: "slow(Exec.spawn, {slow_start}, {start_time.ms()}ms)", () => {
      running = start_command("plan")
      for heading in 0..4000 / reading_gap.ms() {
        feed(running, "heading={heading} wind=10", reading_gap)
      }

      running
    })

    rows = summaries(program.stdout())
    expect Exec.calls.size >= slow_start and rows.size >= 10
    for row in rows {
      expect row.ends_with(", 0.2") and not row.contains("too old")
    }
  })
}

test "the time taken to restart one helper doesn't make another late" {
  expect_tide_in_every_row(4, 100ms, 50ms)
}

test "the time taken to restart a helper blanks no sensor that's still reporting" {
  expect_tide_in_every_row(4, each(395ms, 420ms, 900ms), each(50ms, 105ms))
}

type StartNumber = Int where 1 <= it <= 5
type StartMs = Int where 1 <= it <= 900
type GapMs = Int where 20 <= it <= 200

test "a helper that answers in time is never blamed, however long any start takes" (
  slow_start: StartNumber,
  start_ms: StartMs,
  gap_ms: GapMs,
) {
  expect_tide_in_every_row(slow_start, 1ms * start_ms, 1ms * gap_ms)
}

// Scripts the helpers c0, c1 and so on, which read a and exit as they start.
fn crashing_helpers(count: Size) -> List<Helper> {
  Exec.register("/bin/sh", Script {}, ["./crash"])
  List.filled_by(count, n => Helper { ..helper("c{n}", "a", "c{n}"), run: "./crash" })
}

test "restarts put off a silent helper's timeout by just the time that they took" {
  delay = each(0ms, 7ms, 40ms)
  helpers = [helper("x", "a", "x", timeout_ms: 300)] + crashing_helpers(10)
  on_board(plan_of([sensor("a"), sensor("b")], helpers), () => {
    // The ten are due back while x works on set 2, so they're restarted just as it's asked set 3.
    script("x", 100ms, [("1 1", "1 1"), ("2 2", "2 2")])
    slow_starts = List.filled_by(10, n => "slow(Exec.spawn, {n + 12}, {delay.ms()}ms)")
    program = simulate(replay: slow_starts.join(", "), () => {
      running = start_command("plan")
      feed(running, "a=1 b=1", 980ms)
      feed(running, "a=2 b=2", 50ms)
      feed(running, "a=3 b=3", 900ms)
      running
    })

    rows = rows_in(program.stdout())
    expect rows.map(row => row.set) == [1, 2, 3] and Exec.calls.size == 21
    expect rows[2].value("x") == "x: didn't answer in time"

    // Set 3 was asked as row 2 was written, and its line came 50 ms after that row's.
    wait = 50ms + 1ms * (rows[2].age_ms - rows[1].age_ms)
    expect wait == 300ms + (2ms + delay) * 10  // A simulated start takes 2 ms by itself.
  })
}

// Sensors h and w make up group g, and a is for the helpers.
fn group_beside(helpers: [Helper], limit_ms: Int, w_delay_ms: Int) -> Text {
  plan_of(
    [sensor("h", stale_after_ms: limit_ms), sensor("w", stale_after_ms: limit_ms), sensor("a")],
    helpers,
    [group("g", [member("h"), member("w", delay_ms: w_delay_ms)])],
  )
}

test "400 helpers that keep crashing mix no moments in a group" {
  on_board(group_beside(crashing_helpers(400), limit_ms: 3000, w_delay_ms: 0), () => {
    lines = List.filled_by(160, n => {
      (n * 50, if n % 5 == 0 { "h={n * 3} w={n * 3}" } else { "h={n * 3}" })
    })

    rows = play(lines, 8000)
    expect rows.size >= 20 and Exec.calls.size >= 3 * 400
    for row in rows {
      number = "{(row.set - 1) / 5 * 15}"
      expect row.value("g.h") == number and row.value("g.w") == number
    }
  })
}

test "400 helpers that keep crashing don't cost a group its values" {
  on_board(group_beside(crashing_helpers(400), limit_ms: 500, w_delay_ms: 300), () => {
    lines = List.filled_by(160, n => (n * 50, "a={n + 1} h={n + 1} w={n + 1}"))
    rows = play(lines, 8000).filter(row => row.set >= 41)
    expect rows.size >= 20 and Exec.calls.size >= 3 * 400
    for row in rows {
      expect row.value("g.h") == "{row.set - 6}" and row.value("g.w") == "{row.set}"
    }
  })
}

data Crashes { helper_count: HelperCount, start_ms: ShortMs, gap_ms: GapMs, line_bytes: LineBytes }

type HelperCount = Int where 1 <= it <= 30
type ShortMs = Int where 1 <= it <= 100
type LineBytes = Int where 0 <= it <= 10_000

test "however many helpers restart, no line is dated later for it than one start takes" (
  drawn: Crashes,
) {
  expect_true_dates(drawn)
}

test "restarts put off no date by more than one start, even if far more comes than a pipe holds" {
  expect_true_dates(Crashes { helper_count: 30, start_ms: 40, gap_ms: 20, line_bytes: 10_000 })
}

// Each line has a sensor of its own, so the last row shows the dates of them all.
fn expect_true_dates(crashes: Crashes) {
  sensors = List.filled_by(60, n => sensor("s{n}")) + [sensor("a")]
  on_board(plan_of(sensors, crashing_helpers(crashes.helper_count)), () => {
    keep_exact_time()  // Only each helper's first two starts take any time.
    lines =
      List.filled_by(60, n => (n * crashes.gap_ms, "a={n} s{n}=1".pad_end(crashes.line_bytes)))
    start_count = 2 * crashes.helper_count
    starts = List.filled_by(start_count, n => "slow(Exec.spawn, {n + 1}, {crashes.start_ms}ms)")
    rows = simulate(replay: starts.join(", "), () => {
      play(lines, 60 * crashes.gap_ms + start_count * crashes.start_ms)
    })

    row = rows.last() else panic("there's no row")
    for n, (sent_ms, _) in lines {
      age_ms = row.cell("s{n}").age_ms else panic("s{n} has no reading")
      expect sent_ms <= row.written_ms - age_ms <= sent_ms + crashes.start_ms
    }
  })
}

test "the last set isn't kept waiting by restarts that were under way as the readings ended" {
  restart_count = each(1, 150)
  has_working_helper = each(false, true)
  var helpers = crashing_helpers(300)
  if has_working_helper { helpers.insert(0, helper("x", "a", "x")) }
  on_board(group_beside(helpers, limit_ms: 500, w_delay_ms: 300), () => {
    script("x", 0ms, to_any_questions(List.filled(200, 0.0)))
    program = start_command("plan")
    var n = 0
    while Exec.calls.size <= 300 + restart_count {
      n += 1
      feed(program, "a={n} h={n} w={n}", 50ms)
    }

    // x is heard in the same poll as the exits, which the simulator would give 4 ms each.
    if has_working_helper and restart_count == 150 { keep_exact_time() }
    start_count = Exec.calls.size
    program.close_input()
    expect program.wait_for_exit(1m) == 0 and Exec.calls.size <= start_count + 1
    rows = rows_in(program.stdout())
    last = rows.first_where(row => row.set == n) else panic("the last set has no row")
    expect last.value("g.w") == "{n}" and last.value("c299") == "c299: exited with code 0"
  })
}
