// Writes the plans that the scenes run. These types aren't the program's, so that the scenes also
// check the names in a plan's JSON. A field that's none is left out.
import json { Json }

pub data Sensor { name: Text, stale_after_ms: Int?, backup: Text? }
pub data Member { name: Text, angle: Text?, delay_ms: Int? }
pub data Group { name: Text, sensors: List<Member> }

pub data Helper {
  name: Text,
  run: Text,
  inputs: List<Text>,
  outputs: List<Text>,
  timeout_ms: Int?,
  hung_after_ms: Int?,
}

data PlanFile is Json { sensors: List<Sensor>, groups: List<Group>?, helpers: List<Helper> }

pub fn plan_of(sensors: [Sensor], helpers: [Helper] = [], groups: [Group] = []) -> Text {
  json.encode(PlanFile { sensors, groups: if groups.is_empty() { none } else { groups }, helpers })
}

pub fn sensor(name: Str, stale_after_ms: Int? = none, backup: Str? = none) -> Sensor {
  Sensor { name, stale_after_ms, backup }
}

pub fn group(name: Str, members: [Member]) -> Group { Group { name, sensors: members } }

pub fn member(name: Str, angle: Str? = none, delay_ms: Int? = none) -> Member {
  Member { name, angle, delay_ms }
}

// The helper runs ./NAME. `inputs` and `outputs` are names with spaces between them.
pub fn helper(
  name: Str,
  inputs: Str,
  outputs: Str,
  timeout_ms: Int? = none,
  hung_after_ms: Int? = none,
) -> Helper {
  Helper {
    name,
    run: "./{name}",
    inputs: inputs.words().map(word => Text(word)),
    outputs: outputs.words().map(word => Text(word)),
    timeout_ms,
    hung_after_ms,
  }
}
