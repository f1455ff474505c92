// A backup that stands in for a sensor, while the helpers answer at once. changeovers.tests has the
// rows that are on their way as it takes over.
import server/scenarios { run_command }
import ../main { on_board }
import ./plans { group, helper, member, plan_of, sensor }
import ./stage { Row, keep_exact_time, play, script }

with scenarios

const s = sensor("s", stale_after_ms: 500, backup: "b")
const x = helper("x", "s", "x")

test "a backup stands in while a sensor's reading isn't a number, and no longer" {
  on_board(plan_of([s, sensor("b")], [x]), () => {
    keep_exact_time()
    script("x", 0ms, [("1 6", "1 12"), ("2 7", "2 14"), ("3 8", "3 16"), ("4 5", "4 10")])
    rows = play([(0, "s=6 b=7"), (100, "s=nan"), (200, "b=8"), (300, "s=5")], 400)
    expect rows.map(Row.in_full) == [
      "0 ms, set 1: 6@0, 7@0, 12@0",
      "100 ms, set 2: 7@100 from b, 7@100, 14@100",
      "200 ms, set 3: 8@0 from b, 8@0, 16@0",
      "300 ms, set 4: 5@0, 8@100, 10@0",
    ]
  })
}

test "a backup takes over when a sensor goes stale, with no blank row between" {
  on_board(plan_of([s, sensor("b")], [x]), () => {
    keep_exact_time()
    script("x", 0ms, [("1 6", "1 12"), ("2 7", "2 14")])
    expect play([(0, "s=6"), (300, "b=7")], 3000).map(Row.in_full) == [
      "0 ms, set 1: 6@0, b: no reading yet, 12@0",
      "300 ms, set 2: 6@300, 7@0, 12@300",
      "500 ms, set 2: 7@200 from b, 7@200, 14@200",
    ]
  })
}

test "a backup stands in up to its own limit, and then the sensor has its own reason" {
  on_board(plan_of([s, sensor("b", stale_after_ms: 1000)], [x]), () => {
    keep_exact_time()
    script("x", 0ms, [("1 7", "1 14")])
    expect play([(0, "b=7")], 3000).map(Row.in_full) == [
      "0 ms, set 1: 7@0 from b, 7@0, 14@0",
      "1000 ms, set 1: s: no reading yet, b: the reading is too old, s: no reading yet",
    ]
  })
}

test "a backup with no limit stands in at any age" {
  on_board(plan_of([s, sensor("b")]), () => {
    keep_exact_time()
    expect play([(0, "b=1"), (3000, "s=7")], 10_000).map(Row.in_full) == [
      "0 ms, set 1: 1@0 from b, 1@0",
      "3000 ms, set 2: 7@0, 1@3000",
      "3500 ms, set 2: 1@3500 from b, 1@3500",
    ]
  })
}

test "a change of instrument gives a row even for the same number, but no new question" {
  on_board(plan_of([s, sensor("b")], [x]), () => {
    keep_exact_time()
    script("x", 0ms, [("1 7", "1 14")])
    expect play([(0, "s=7 b=7"), (600, "s=7")], 1000).map(Row.in_full) == [
      "0 ms, set 1: 7@0, 7@0, 14@0",
      "500 ms, set 1: 7@500 from b, 7@500, 14@500",
      "600 ms, set 2: 7@0, 7@600, 14@0",
    ]
  })
}

test "one backup may serve several sensors" {
  on_board(plan_of([s, sensor("b"), sensor("t", backup: "b")], [x]), () => {
    keep_exact_time()
    script("x", 0ms, [("1 3", "1 6")])
    nan = "the reading isn't a number"
    expect play([(0, "s=nan b=nan"), (100, "b=3")], 200).map(Row.in_full) == [
      "0 ms, set 1: s: {nan}, b: {nan}, t: no reading yet, s: {nan}",
      "100 ms, set 2: 3@0 from b, 3@0, 3@0 from b, 6@0",
    ]
    expect run_command("--check plan").stdout
      == "sensors: s b t\ns: backup b\nt: backup b\nx: s -> x\n"
  })
}

test "a backup of null means none" {
  on_board(`{"sensors": [{"name": "s", "backup": null}, {"name": "b"}], "helpers": []}`, () => {
    expect run_command("--check plan").stdout == "sensors: s b\n"
    expect play([(0, "b=7")], 1000).map(Row.summary) == ["1: s: no reading yet, 7"]
  })
}

test "a bad backup is refused in the name of the sensor that asked for it" {
  (backup, fault) = each(
    ("nothing", "isn't a sensor"),
    ("x", "isn't a sensor"),
    ("s", "is the sensor itself"),
    ("b", "has a backup of its own"),
  )

  sensors = [sensor("s", backup: backup), sensor("b", backup: "t"), sensor("t")]
  on_board(plan_of(sensors, [x]), () => {
    result = run_command(each("plan", "--check plan"))
    expect result.exit_code == 2 and result.stdout == ""
    expect result.stderr == "samemoment: plan: sensor s has the backup {backup}, which {fault}\n"
  })
}

test "a group uses only its sensors' own readings" {
  on_board(plan_of([s, sensor("b")], [x], [group("g", [member("s"), member("b")])]), () => {
    keep_exact_time()
    script("x", 0ms, [("1 6", "1 12"), ("2 7", "2 14")])
    nan = "s: the reading isn't a number"
    expect play([(0, "s=6 b=7"), (100, "s=nan")], 200).map(Row.in_full) == [
      "0 ms, set 1: 6@0, 7@0, 6@0, 7@0, 12@0",
      "100 ms, set 2: 7@100 from b, 7@100, {nan}, {nan}, 14@100",
    ]
  })
}
