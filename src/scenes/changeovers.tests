// Rows that are waiting for a helper or for the display as a backup takes over.
import server/scenarios { start_command }
import ../main { on_board }
import ./plans { helper, plan_of, sensor }
import ./stage { Row, feed, keep_exact_time, play, rows_in, script, to_any_questions }

with scenarios

const s = sensor("s", stale_after_ms: 500, backup: "b")
const x = helper("x", "s", "x")

test "a backup's reading that goes stale while a helper works isn't shown" {
  on_board(plan_of([s, sensor("b", stale_after_ms: 200)], [x]), () => {
    keep_exact_time()
    script("x", 300ms, [("1 7", "1 14")])
    stale = "b: the reading is too old"
    expect play([(0, "b=7"), (250, "b=8")], 400).map(Row.in_full)
      == ["300 ms, set 1: {stale}, {stale}, {stale}"]
  })
}

test "a helper that fails at the changeover doesn't blank the sensor, even on a paced display" {
  on_board(plan_of([s, sensor("b")], [x]), () => {
    keep_exact_time()

    // Set 2's first row is stale by its turn, and x never answers for the second.
    script("x", 0ms, [("1 6", "1 12")])
    rows = play([(0, "s=6"), (300, "b=7")], 3000, "--pace {each(500ms, 700ms)}")
    expect rows.map(Row.in_full) == [
      "0 ms, set 1: 6@0, b: no reading yet, 12@0",
      "1500 ms, set 2: 7@1200 from b, 7@1200, x: didn't answer in time",
    ]
  })
}

test "a helper that fails just before the changeover doesn't blank the sensor" {
  on_board(plan_of([s, sensor("b")], [x]), () => {
    keep_exact_time()
    script("x", 0ms, [("1 6", "1 12")])
    expect play([(0, "s=6 b=7"), (100, "s=5")], 3000).map(Row.in_full) == [
      "0 ms, set 1: 6@0, 7@0, 12@0",
      "1100 ms, set 2: 7@1100 from b, 7@1100, x: didn't answer in time",
    ]
  })
}

test "the last row is written even if a backup could have renewed it" {
  on_board(plan_of([s, sensor("b")], [x]), () => {
    keep_exact_time()
    script("x", 0ms, [("1 6", "1 12")])
    program = start_command("--pace 700ms plan")
    feed(program, "s=6", 300ms)
    feed(program, "b=7", 100ms)
    program.close_input()
    expect program.wait_for_exit(3s) == 0
    expect rows_in(program.stdout()).map(row => row.set) == [1, 2]
  })
}

test "a healthy helper that has nothing to do with a sensor doesn't blank it at its changeover" {
  (pace, times) = each(
    (0ms, [150, 300, 450] + List.filled_by(12, n => 750 + n * 150)),
    (550ms, [150] + List.filled_by(4, n => 750 + n * 550)),
  )

  sensors = [s, sensor("b", stale_after_ms: 1000), sensor("h")]
  on_board(plan_of(sensors, [helper("x", "h", "x")]), () => {
    keep_exact_time()
    script("x", 150ms, to_any_questions(List.filled(25, 0.0)))
    lines = List.filled_by(25, n => (n * 100, "{if n == 0 { "s=6 " } else { "" }}b=7 h={n}"))
    expect play(lines, 2450, "--pace {pace}").map(row => (row.written_ms, row.value("s")))
      == times.map(ms => (ms, Text(if ms < 500 { "6" } else { "7 from b" })))
  })
}

test "no row is left out for a backup that never takes over" {
  on_board(plan_of([sensor("s", stale_after_ms: 300, backup: "b"), sensor("b")], [x]), () => {
    keep_exact_time()
    script("x", 500ms, to_any_questions(List.filled(7, 0.0)))
    lines = List.filled_by(30, n => (n * 100, "s={n} b=7"))
    expect play(lines, 3050).map(row => (row.written_ms, row.value("s")))
      == List.filled_by(6, n => (500 + n * 500, Text("s: the reading is too old")))
  })
}

fn beside_a_bad_helper(x_inputs: Str, bad_timeout_ms: Int) -> Text {
  plan_of(
    [s, sensor("b"), sensor("h"), sensor("a")],
    [
      helper("x", x_inputs, "x"),
      helper("bad", "a", "bad", timeout_ms: bad_timeout_ms, hung_after_ms: 500),
    ],
  )
}

test "a hung helper that has nothing to do with a sensor doesn't blank it at its changeover" {
  (is_paced, timeout_ms) = each((true, 1000), (false, 350))
  on_board(beside_a_bad_helper(x_inputs: "s h", bad_timeout_ms: timeout_ms), () => {
    keep_exact_time()
    script("x", 80ms, to_any_questions([12.0, 12.0, 14.0]))
    script("bad", 0ms, to_any_questions([1.0]))
    (first, late) = ("s=6 b=7 h=1 a=1", "bad: didn't answer in time")
    if is_paced {
      rows = play([(0, first), (450, "h=2"), (480, "a=2")], 1600, "--pace 700ms")
      expect rows.map(Row.in_full) == [
        "80 ms, set 1: 6@80, 7@80, 1@80, 1@80, 12@80, 1@80",
        "1530 ms, set 3: 7@1530 from b, 7@1530, 2@1080, 2@1050, 14@1530, {late}",
      ]
    } else {
      expect play([(0, first), (100, "a=2"), (200, "h=2")], 700).map(Row.in_full) == [
        "80 ms, set 1: 6@80, 7@80, 1@80, 1@80, 12@80, 1@80",
        "450 ms, set 2: 6@450, 7@450, 1@450, 2@350, 12@450, {late}",
        "610 ms, set 3: 7@610 from b, 7@610, 2@410, 2@510, 14@610, {late}",
      ]
    }
  })
}

// s reports every 50 ms until it falls silent, and b goes on. Helper `bad` answers this many times.
data Changeover {
  silent_from: Lines,
  bad_answers: Lines,
  bad_timeout: Steps,
  x_time: Share,
  x_reads_s: Bool,
  pace: Steps?,
}

type Lines = Int where 1 <= it <= 20
type Steps = Int where 1 <= it <= 100
type Share = Int where 0 <= it <= 44  // With the wait for a line, that's within the limit of s.

test "whatever the helpers and the pace, a sensor that falls silent goes straight to its backup" (
  drawn: Changeover,
) {
  expect_clean_changeover(drawn)
}

test "a changeover blanks no row while one waits for the display, and the next for a helper" {
  expect_clean_changeover(Changeover {
    silent_from: 12,
    bad_answers: each(1, 20),
    bad_timeout: 1,
    x_time: 8,
    x_reads_s: false,
    pace: 25,
  })
}

fn expect_clean_changeover(drawn: Changeover) {
  x_inputs = if drawn.x_reads_s { "s h" } else { "h" }
  on_board(beside_a_bad_helper(x_inputs, bad_timeout_ms: drawn.bad_timeout * 10), () => {
    keep_exact_time()  // A delay could take x past the limit.
    script("x", 10ms * drawn.x_time, to_any_questions(List.filled(110, 0.0)))
    script("bad", 0ms, to_any_questions(List.filled(drawn.bad_answers, 0.0)))
    lines = List.filled_by(100, n => {
      (n * 50, "{if n < drawn.silent_from { "s=6 " } else { "" }}b=7 h={n} a={n}")
    })

    pace = 10ms * (drawn.pace else 0)
    stale_ms = (drawn.silent_from - 1) * 50 + 500

    // A wait may take in one timeout, the set that was skipped for it, and a row that's left out.
    longest_wait = pace.ms() + drawn.bad_timeout * 10 + max(drawn.x_time * 10, 50) * 3 + 5
    var previous = 0
    for row in play(lines, 5000, "--pace {pace}") {
      expect row.value("s") == if row.written_ms < stale_ms { "6" } else { "7 from b" }
      expect row.written_ms - previous <= longest_wait
      previous = row.written_ms
    }

    expect 5000 - previous <= longest_wait
  })
}
