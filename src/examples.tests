// Short ways to write the values that several modules' tests need.
import json
import ./groups { GroupDraft, MemberDraft }
import ./plan { Calculation, Draft, Name, Plan, Sensor }
import ./values { Dating, Number, Value }

fn names(text: Str) -> List<Name> { text.words().map(word => Name(word)) }

pub fn calculation(name: Str, inputs: Str, outputs: Str) -> Calculation {
  Calculation { name, run: name, inputs: names(inputs), outputs: names(outputs) }
}

pub fn draft(sensors: Str, helpers: [Calculation]) -> Draft {
  Draft { sensors: names(sensors).map(name => Sensor { name }), helpers }
}

// `sensors` is the JSON between the list's brackets.
pub fn group(name: Str, sensors: Str) -> GroupDraft {
  members = json.decode_strict<List<MemberDraft>>("[{sensors}]") catch e { panic("{e}") }
  GroupDraft { name, sensors: members }
}

pub const h_and_w = `{"name": "h", "angle": "compass"}, {"name": "w"}`

// The sensors h, w and sail, with the first two in group g.
pub fn grouped(helpers: [Calculation]) -> Draft {
  Draft { ..draft("h w sail", helpers), groups: [group("g", h_and_w)] }
}

// The time when a test has run for this long. A delayed reading is measured before the start.
pub fn at(elapsed: Duration) -> MonotonicTime { MonotonicTime.distant_past() + 1h + elapsed }

// The dating of a reading that arrived then, and never goes stale.
pub fn dated(elapsed: Duration) -> Dating { Dating { date: at(elapsed) } }

pub fn describe(value: Value) -> Text {
  match value {
    :known(number, _, _) => number.text
    :unavailable(cause) => "{cause}"
  }
}

pub fn numbers(text: Str) -> List<Number> {
  text.words().map(word => Number.parse(word) else panic("{word} isn't a number"))
}

// Two independent helpers, and a third that needs both of them and a sensor.
pub fn diamond() -> Plan {
  Plan.new(draft("a b", [
    calculation("left", "a", "w x"),
    calculation("right", "b", "y"),
    calculation("join", "x y a", "z"),
  ])) catch mistake {
    panic("{mistake}")
  }
}

// Each pair is a sensor and its backup.
pub fn with_backups(take written: Draft, pairs: [(Str, Str)]) -> Draft {
  for (name, backup) in pairs {
    edit sensor = written.sensors.first_where(each => each.name == name) else panic("it's a sensor")
    sensor.backup = backup
  }

  written
}
