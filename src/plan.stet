// The analysts' plan: which sensors and groups there are, and what each helper reads and works out.
import graph { Graph }
import json { Json }
import time
import ./backups { Backup, are_backups_of, backups_from }
import ./groups { Group, GroupDraft, groups_from }
import ./mixing

// A name is one word of a line of readings, so it can't have a space or an equals sign.
pub type Name = Text where is_name(it), "must be letters, digits, _, - or ."
pub type TimeLimit = time.Milliseconds where it > 0ms, "must be above 0"
type CommandLine = Text where not it.is_blank() and not it.has(0), "must be a shell command"
type Outputs = List<Name> where it.size > 0, "needs at least one name"

const name_characters =
  ascii_set_where(c => c is 'a'..='z' | 'A'..='Z' | '0'..='9' | '_' | '-' | '.')

fn is_name(text: Str) -> Bool { text.size > 0 and text.skip(0, name_characters) == text.size }

// `backup` may be any text, so that a bad one can be refused in its sensor's name.
pub data Sensor { name: Name, stale_after: TimeLimit? = none, backup: Text? = none }

pub fn positions_of(sensors: [Sensor]) -> Map<Text, Size> {
  claim every name, at in result { at < sensors.size and sensors[at].name == name }

  var positions = Map<Text, Size>()
  for at, sensor in sensors { positions[sensor.name] = at }

  positions
}

pub data Calculation {
  name: Name,
  run: CommandLine,
  inputs: List<Name>,
  outputs: Outputs,
  // How long a row waits for an answer.
  timeout: TimeLimit = 1s,
  // How much longer than that the helper may take, before it's killed as hung.
  hung_after: TimeLimit = 10s,
}

// The plan as it's written, with its helpers in any order.
pub data Draft { sensors: List<Sensor>, groups: List<GroupDraft> = [], helpers: List<Calculation> }

pub Sensor is Json { stale_after as "stale_after_ms" }

pub Calculation is Json {
  timeout as "timeout_ms"
  hung_after as "hung_after_ms"
}

pub Draft is Json

// Where a value comes from: a frozen set of readings, or a helper.
pub type Source = frozen(Size) | output(step: Size, position: Size)

// A calculation, and the source of each of its inputs.
pub data Step { calculation: Calculation, sources: List<Source> }

pub data Column { name: Text, source: Source }

// A plan whose steps are in dependency order.
pub type Plan {
  pub readonly sensors: List<Sensor>,
  // Each sensor's backup, if it has one.
  pub readonly backups: List<Backup?>,
  pub readonly groups: List<Group>,
  // The name of each value in a frozen set: the sensors', and then the groups'.
  pub readonly frozen_names: List<Text>,
  pub readonly steps: List<Step>,
  // Every value, in the order that a row lists them.
  pub readonly columns: List<Column>,
}
  claim is_in_order(@frozen_names.size, @steps)
  claim have_distinct_names(@sensors)
  claim are_backups_of(@backups, @sensors)
  claim every group in @groups { group.is_among(@sensors) }
  claim @frozen_names.size == @sensors.size + @groups.sum(group => group.members.size)
    and every at, sensor in @sensors { @frozen_names[at] == sensor.name }
  // Each input and each column is the value that has its name.
  claim every step in @steps { is_wired_by_name(step, @frozen_names, @steps) }
  claim every column in @columns { is_named(column.source, column.name, @frozen_names, @steps) }

pub spec fn have_distinct_names(sensors: [Sensor]) -> Bool {
  every at, sensor in sensors {
    every earlier in 0..at { sensors[earlier].name != sensor.name }
  }
}

pub spec fn is_wired_by_name(step: Step, frozen_names: [Text], steps: [Step]) -> Bool {
  step.sources.size == step.calculation.inputs.size and every at, source in step.sources {
    is_named(source, step.calculation.inputs[at], frozen_names, steps)
  }
}

pub spec fn is_named(source: Source, name: Str, frozen_names: [Text], steps: [Step]) -> Bool {
  match source {
    :frozen(at) => frozen_names.get(at) == name
    :output(at, position) => at < steps.size
      and position < steps[at].calculation.outputs.size
      and steps[at].calculation.outputs[position] == name
  }
}

// Each step reads only frozen values and the outputs of earlier steps.
pub spec fn is_in_order(frozen_count: Int, steps: [Step]) -> Bool {
  every at, step in steps {
    every source in step.sources { is_known(source, frozen_count, steps, at) }
  }
}

// Whether the source is a frozen value, or an output of one of the first `done` steps.
pub spec fn is_known(source: Source, frozen_count: Int, steps: [Step], done: Int) -> Bool {
  match source {
    :frozen(at) => at < frozen_count
    :output(at, position) =>
      at < done and at < steps.size and position < steps[at].calculation.outputs.size
  }
}

pub type Mistake =
  | no_sensors
  | repeated_value(Text)
  | repeated_helper(Text)
  | bad_backup(sensor: Text, backup: Text, fault: Text)
  | bad_group(name: Text, fault: Text)
  | unknown_input(helper: Text, input: Text)
  | cycle(List<Text>)
  | mixed_moments(helper: Text, value: Text, other: Text)

pub Mistake is Shown {
  fn text(self) -> Text {
    match self {
      :no_sensors => "there are no sensors"
      :repeated_value(name) => "two values are named {name}"
      :repeated_helper(name) => "two helpers are named {name}"
      :bad_backup(sensor, backup, fault) => "sensor {sensor} has the backup {backup}, which {fault}"
      :bad_group(name, fault) => "group {name} {fault}"
      :unknown_input(helper, input) => "{helper} needs {input}, which nothing provides"
      :cycle(names) => "helpers need each other's answers: {names.join(" needs ")}"
      :mixed_moments(helper, value, other) =>
        "{helper} depends on both {value} and {other}, which are for different moments"
    }
  }
}

pub fn Plan.new(draft: Draft) -> Plan {
  claim if succeeds { result.sensors == draft.sensors }
  claim if succeeds {
    every step in result.steps { draft.helpers.has(step.calculation) }
  }

  claim if succeeds {
    result.frozen_names[result.sensors.size..]
      == result.groups.flat_map(group => group.value_names())
  }

  claim if succeeds { mixing.keeps_moments_apart(result) }

  if draft.sensors.is_empty() { fail Mistake.no_sensors }
  groups = groups_from(draft.groups, draft.sensors)
  check_names(draft, groups)
  backups = backups_from(draft.sensors)

  var frozen_names = draft.sensors.map(sensor => Text(sensor.name))
  frozen_names.append(groups.flat_map(group => group.value_names()))

  var sources = Map<Text, Source>(), steps = List<Step>()
  for at, name in frozen_names { sources[name] = :frozen(at) }

  for index in dependency_order(draft.helpers) {
    invariant every name, source in sources { is_named(source, name, frozen_names, steps) }

    calculation = draft.helpers[index]
    step = Step { calculation, sources: find_sources(calculation, sources) }
    steps.push(step)
    for position, name in calculation.outputs { sources[name] = :output(steps.size - 1, position) }
  }

  columns = sources.map((name, source) => Column { name, source })
  plan = Plan { sensors: draft.sensors, backups, groups, frozen_names, steps, columns }
  mixing.check(plan)
  plan
}

fn check_names(draft: Draft, groups: [Group]) {
  claim if succeeds { have_distinct_names(draft.sensors) }

  var values = Set<Text>(), helpers = Set<Text>()
  for sensor in draft.sensors {
    if not values.add(sensor.name) { fail Mistake.repeated_value(sensor.name) }
  }

  for helper in draft.helpers {
    if not helpers.add(helper.name) { fail Mistake.repeated_helper(helper.name) }
    for name in helper.outputs {
      if not values.add(name) { fail Mistake.repeated_value(name) }
    }
  }

  // A reason begins with the name of a sensor, a helper or a group, and has to say which.
  var origins = helpers
  for sensor in draft.sensors { origins.add(sensor.name) }
  for group in groups {
    if not origins.add(group.name) {
      fail Mistake.bad_group(group.name, "is named like a sensor, a helper or another group")
    }

    for name in group.value_names() {
      if not values.add(name) {
        fail Mistake.bad_group(group.name, "gives {name}, but another value has that name")
      }
    }
  }
}

// Returns the helpers' indexes, with each after the helpers whose outputs it reads.
fn dependency_order(helpers: [Calculation]) -> List<u32> {
  var providers = Map<Text, Int>()
  for at, helper in helpers {
    for name in helper.outputs { providers[name] = at }
  }

  needs =
    Graph.of_lists(helpers.map(helper => { helper.inputs.filter_map(name => providers.get(name)) }))

  needs.reverse_toposort() catch cycle {
    names = cycle.nodes.map(at => helpers[at].name)
    fail Mistake.cycle(names + names.first_items(1))
  }
}

fn find_sources(calculation: Calculation, known: Map<Text, Source>) -> List<Source> {
  claim if succeeds {
    result.size == calculation.inputs.size
      and every at, source in result { known.get(calculation.inputs[at]) == source }
  }

  var sources = List<Source>()
  for name in calculation.inputs {
    sources.push(known.get(name) else fail Mistake.unknown_input(calculation.name, name))
  }

  sources
}

// Lists the backups and the groups, and then the calculations in the order that they're worked out.
pub fn Plan.outline(self) -> Text {
  var text = "sensors: {@sensors.map(sensor => sensor.name).join(" ")}\n"
  for sensor in @sensors {
    if sensor.backup is some(backup) { text.add("{sensor.name}: backup {backup}\n") }
  }

  for group in @groups {
    sensors = group.members.map(member => member.name)
    text.add("{group.name}: {sensors.join(" ")} -> {group.value_names().join(" ")}\n")
  }

  for step in @steps {
    Calculation { name, inputs, outputs, .. } = step.calculation
    text.add("{name}: {inputs.join(" ")} -> {outputs.join(" ")}\n")
  }

  text
}
