// Sensors that a group brings to one instant.
import server/scenarios { run_command }
import ../main { on_board }
import ./plans { group, helper, member, plan_of, sensor }
import ./stage { Row, keep_exact_time, play, script }

with scenarios

fn grouped(h_limit_ms: Int, w_limit_ms: Int, x_inputs: Str) -> Text {
  plan_of(
    [sensor("h", stale_after_ms: h_limit_ms), sensor("w", stale_after_ms: w_limit_ms)],
    [helper("x", x_inputs, "x", timeout_ms: 450)],
    [group("g", [member("h", angle: "compass"), member("w")])],
  )
}

// The numbers of g.h and g.w, which must have one age, or else the reason that they must share.
fn group_in(row: Row) -> Text {
  expect row.names() == ["h", "w", "g.h", "g.w", "x"]
  h = row.cell("g.h")
  w = row.cell("g.w")
  expect h.age_ms == w.age_ms
  if h.age_ms is not none { return "{h.shown} {w.shown}" }
  expect h.shown == w.shown
  h.shown
}

test "a group's values come after the sensors', and a helper is asked only when they change" {
  on_board(grouped(h_limit_ms: 60_000, w_limit_ms: 60_000, x_inputs: "g.h g.w"), () => {
    keep_exact_time()

    // A fourth question would go unanswered, and hold up its row.
    script("x", 0ms, [("1 20 5", "1 0"), ("2 50 8", "2 0"), ("3 60 9", "3 0")])
    rows = play(
      [(0, "h=10"), (100, "w=5"), (400, "h=50"), (500, "w=9"), (600, "h=70"), (700, "h=80")],
      800,
    )

    expect rows.map(row => (row.set, row.value("h"), group_in(row), row.cell("g.h").age_ms)) == [
      (1, "10", "w: no reading yet", none),
      (2, "10", "g: no reading yet from before its instant", none),
      (3, "50", "20 5", 400),
      (4, "50", "50 8", 400),
      (5, "70", "60 9", 200),
      (6, "80", "60 9", 300),
    ]
  })
}

test "a group goes stale with the first reading that it uses, and no working sensor is blamed" {
  on_board(grouped(h_limit_ms: 920, w_limit_ms: 1000, x_inputs: "h"), () => {
    keep_exact_time()
    script("x", 0ms, [("1 1", "1 0")])
    var lines = List.filled_by(33, n => (n * 100, Text("h=1")))
    lines.extend([(50, "w=1"), (3050, "w=2")])
    rows = play(lines.sorted(), 3300)
    expect rows.all(row => row.value("h") == "1")

    var changes = rows.map(row => (row.written_ms, group_in(row)))
    changes.dedup_by(change => change.1[..])
    expect changes == [
      (0, "w: no reading yet"),
      (50, "g: no reading yet from before its instant"),
      (100, "1 1"),
      (920, "g: the reading is too old"),
      (1050, "w: the reading is too old"),
      (3050, "g: the reading is too old"),
      (3100, "1 2"),
    ]
  })
}

test "a group with no limits draws a line across any silence" {
  plan = plan_of([sensor("h"), sensor("w")], groups: [group("g", [member("h"), member("w")])])
  on_board(plan, () => {
    keep_exact_time()
    expect play([(0, "h=0"), (2500, "w=1"), (5000, "h=90")], 6000).last()?.in_full()
      == "5000 ms, set 3: 90@0, 1@2500, 45@5000, 1@5000"
  })
}

test "a helper's timeout doesn't cost a group its values, even with a paced display" {
  options = each("", "--pace 450ms", "--pace 550ms", "--pace 1150ms")
  on_board(grouped(h_limit_ms: 600, w_limit_ms: 600, x_inputs: "h"), () => {
    script("x", 0ms, [("1 0", "1 0"), ("2 2", "2 0"), ("3 4", "3 0"), ("4 6", "4 0")])
    lines = List.filled_by(30, n => (n * 100, "{if n % 2 == 0 { "h" } else { "w" }}={n}"))
    rows = play(lines, 3000, options)
    expect rows.last() is some(last) and last.set > 18
    for row in rows {
      values = group_in(row)
      if row.set >= 3 { expect values == "{row.set - 2} {row.set - 2}" }
    }
  })
}

test "a plan whose helper would mix moments is explained" {
  on_board(grouped(h_limit_ms: 600, w_limit_ms: 600, x_inputs: "g.h w"), () => {
    result = run_command(each("plan", "--check plan"))
    expect result.exit_code == 2 and result.stdout == ""
    expect result.stderr
      == "samemoment: plan: x depends on both g.h and w, which are for different moments\n"
  })
}

test "a mistake in a group is explained" {
  plan = """
    \{
      "sensors": [\{"name": "h"}, \{"name": "w"}],
      "groups": [\{"name": "g", "sensors": [\{"name": "w", "angle": 0}, \{"name": "h"}]}],
      "helpers": []
    }
    """

  on_board(plan, () => {
    result = run_command("plan")
    expect result.exit_code == 2 and result.stdout == ""
    expect result.stderr
      == "samemoment: plan: group g has an angle for w that isn't compass or signed\n"
  })
}
