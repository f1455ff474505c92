import ./examples { calculation, draft, group, grouped, h_and_w, with_backups }

test "helpers are put in dependency order, and their inputs are traced" {
  plan = Plan.new(draft("a b", [calculation("last", "y b", "z"), calculation("first", "a", "x y")]))
  expect plan.outline() == "sensors: a b\nfirst: a -> x y\nlast: y b -> z\n"
  expect plan.steps[1].sources == [:output(0, 1), :frozen(1)]
}

fn mistake_in(sensors: Str, helpers: [Calculation]) -> Text { refusal(draft(sensors, helpers)) }

fn refusal(written: Draft) -> Text {
  _ = Plan.new(written) catch mistake { return "{mistake}" }
  "none"
}

test "a plan that can't be worked out is refused" {
  expect mistake_in("", []) == "there are no sensors"
  expect mistake_in("a a", []) == "two values are named a"
  expect mistake_in("a", [calculation("f", "", "a")]) == "two values are named a"
  expect mistake_in("a", [calculation("f", "a", "x x")]) == "two values are named x"
  expect mistake_in("a", [calculation("f", "a", "x"), calculation("f", "a", "y")])
    == "two helpers are named f"
  expect mistake_in("a", [calculation("f", "b", "x")]) == "f needs b, which nothing provides"
  expect mistake_in("a", [calculation("f", "x", "x")])
    == "helpers need each other's answers: f needs f"
  expect mistake_in("a", [calculation("f", "y", "x"), calculation("g", "a x", "y")])
    == "helpers need each other's answers: f needs g needs f"
}

type Letter = a | b | w | x | y | z

test "each input is traced to the value of that name" (inputs: [List<Letter>; 3]) {
  lists = inputs.map(letters => letters.map(letter => letter.name).join(" "))
  helpers = [
    calculation("f", lists[0], "w x"),
    calculation("g", lists[1], "y"),
    calculation("h", lists[2], "z"),
  ]

  plan = Plan.new(draft("a b", helpers)) catch mistake {
    expect mistake is :cycle(_)
    return
  }

  expect plan.steps.size == 3
  for step in plan.steps {
    traced = step.sources.map(source => match source {
      :frozen(at) => plan.frozen_names[at]
      :output(at, position) => plan.steps[at].calculation.outputs[position]
    })

    expect traced == step.calculation.inputs.map(name => name[..])
  }
}

test "groups are listed after the sensors, and a sensor may be in several" {
  var written = grouped([calculation("x", "sail", "x")])
  written.groups.push(group("k", `{"name": "sail", "delay_ms": 10000}, {"name": "h"}`))
  expect Plan.new(written).outline()
    == "sensors: h w sail\ng: h w -> g.h g.w\nk: sail h -> k.sail k.h\nx: sail -> x\n"
}

fn mistake_in_group(name: Str, sensors: Str) -> Text {
  var written = grouped([calculation("x", "h", "y z.w")])
  written.groups.push(group(name, sensors))
  refusal(written)
}

test "a group needs two or more different sensors" {
  expect mistake_in_group("k", each("", `{"name": "h"}`)) == "group k needs at least two sensors"
  expect mistake_in_group("k", `{"name": "h"}, {"name": "h"}`) == "group k has h twice"
  name = each("depth", "y", "g.h", "a b")
  expect mistake_in_group("k", `{"name": "h"}, {"name": "N"}`.replace("N", name))
    == "group k has {name}, which isn't a sensor"
}

fn mistake_in_field(field: Str, value: Str) -> Text {
  mistake_in_group(
    "k",
    `{"name": "h"}, {"name": "w", "F": V}`.replace("F", field).replace("V", value),
  )
}

test "a bad angle or delay is refused in the group's name" {
  for angle in [`"radians"`, `"Compass"`, "1", "null"] {
    expect mistake_in_field("angle", angle)
      == "group k has an angle for w that isn't compass or signed"
  }

  for delay in ["-1", "10001", "1.5", "300.0001", "1e99", `"300"`, "null"] {
    expect mistake_in_field("delay_ms", delay)
      == "group k has a delay_ms for w that isn't a whole number from 0 to 10000"
  }

  expect mistake_in_field("delay_ms", each("0", "10000", "300.0")) == "none"
}

test "a group's name and its values' names have to be free" {
  name = each("sail", "x", "g")
  expect mistake_in_group(name, h_and_w)
    == "group {name} is named like a sensor, a helper or another group"
  expect mistake_in_group("z", h_and_w) == "group z gives z.w, but another value has that name"
  expect refusal(Draft { ..draft("h w g.h", []), groups: [group("g", h_and_w)] })
    == "group g gives g.h, but another value has that name"
  expect mistake_in_group("y", h_and_w) == "none"
}

fn with_y_reading(inputs: Str) -> Draft {
  grouped([calculation("x", "g.h y", "x"), calculation("y", inputs, "y")])
}

test "no helper may mix a group's instant with its live sensors, or with another group's" {
  other = each("w", "k.sail")
  var written = with_y_reading(other)
  written.groups.push(group("k", `{"name": "w"}, {"name": "sail"}`))
  expect refusal(written) == "x depends on both g.h and {other}, which are for different moments"
}

test "a helper may read a group beside a sensor that isn't in it" {
  expect Plan.new(with_y_reading("sail g.w")).outline().lines()
    == ["sensors: h w sail", "g: h w -> g.h g.w", "y: sail g.w -> y", "x: g.h y -> x"]
}

test "no helper may read a group beside a sensor whose backup is in that group" {
  expect refusal(with_backups(with_y_reading("sail"), [("sail", "w")]))
    == "x depends on both g.h and sail's backup w, which are for different moments"
  expect refusal(with_backups(with_y_reading("w"), [("w", each("h", "sail"))]))
    == "x depends on both g.h and w, which are for different moments"

  // A group never has a backup's readings, so it shares none with sail.
  expect refusal(with_backups(with_y_reading("sail"), [("w", "sail")])) == "none"
}

const readable = ["h", "w", "sail", "g.h", "g.w", "k.w", "k.sail", "p", "q", "r"]
type Picks = List<u8> where it.size <= 2

test "a plan is refused just when a helper mixes moments, however indirectly" (picks: [Picks; 4]) {
  pairs = each<List<(Str, Str)>>([], [("sail", "h")], [("h", "sail")], [("h", "w"), ("sail", "w")])
  var behind = Map.of(readable, name => (Text(name), Set.of([Text(name)])))
  for (sensor, backup) in pairs { behind[sensor].add(backup) }

  var helpers = List<Calculation>(), mixers = List<Text>()
  for at, name in ["p", "q", "r", "s"] {
    inputs = picks[at].map(pick => readable[6 + at - pick % (7 + at)])
    var all = Set<Text>()
    for input in inputs { all.add_all(behind[input]) }
    behind[name] = all
    helpers.insert(0, calculation(name, inputs.join(" "), name))

    reads_g = all.has("g.h") or all.has("g.w")
    reads_k = all.has("k.w") or all.has("k.sail")
    if (reads_g and (reads_k or all.has("h") or all.has("w")))
        or (reads_k and (all.has("w") or all.has("sail"))) {
      mixers.push(name)
    }
  }

  var written = with_backups(grouped(helpers), pairs)
  written.groups.push(group("k", `{"name": "w"}, {"name": "sail"}`))
  mistake = refusal(written)
  expect if mixers.is_empty() { mistake == "none" } else { mixers.has(mistake.cut(' ').0) }
}

test "backups are listed straight after the sensors, in the plan's order" {
  written = with_backups(grouped([calculation("x", "h", "x")]), [("sail", "w"), ("h", "w")])
  expect Plan.new(written).outline().lines()
    == ["sensors: h w sail", "h: backup w", "sail: backup w", "g: h w -> g.h g.w", "x: h -> x"]
}

fn mistake_in_backups(pairs: [(Str, Str)]) -> Text {
  refusal(with_backups(grouped([calculation("x", "h", "x")]), pairs))
}

test "a backup has to be another sensor, with no backup of its own" {
  name = each("nothing", "x", "g", "g.h", "a b", "")
  expect mistake_in_backups([("sail", name)])
    == "sensor sail has the backup {name}, which isn't a sensor"
  expect mistake_in_backups([("w", "w")]) == "sensor w has the backup w, which is the sensor itself"
  expect mistake_in_backups([("sail", "h"), ("h", "w")])
    == "sensor sail has the backup h, which has a backup of its own"
  expect mistake_in_backups([("h", "w"), ("w", "h")])
    == "sensor h has the backup w, which has a backup of its own"
}
