// The plan's groups: sensors whose readings are to be brought to one instant.
import json { Json, RawJson }
import ./interpolation { Angle }
import ./plan { Mistake, Name, Sensor, positions_of }

// A group as it's written. Angles and delays are read later, so that a bad one can name its group.
pub data GroupDraft is Json { name: Name, sensors: List<MemberDraft> = [] }
pub data MemberDraft is Json { name: Text, angle: RawJson? = none, delay_ms: RawJson? = none }

// One of a group's sensors, and its position among the plan's.
pub data Member { name: Text, sensor: Size, angle: Angle?, delay: Duration }

pub data Group { name: Text, members: List<Member> }

pub fn groups_from(drafts: [GroupDraft], sensors: [Sensor]) -> List<Group> {
  claim if succeeds {
    every group in result { group.is_among(sensors) }
  }

  positions = positions_of(sensors)
  drafts.map(draft => draft.group(positions))
}

fn GroupDraft.group(self, positions: Map<Text, Size>) -> Group {
  claim if succeeds {
    every member in result.members { positions.get(member.name) == member.sensor }
  }

  if @sensors.size < 2 { fail @mistake("needs at least two sensors") }

  var members = List<Member>(), seen = Set<Text>()
  for member in @sensors {
    name = member.name
    sensor = positions.get(name) else fail @mistake("has {name}, which isn't a sensor")
    if not seen.add(name) { fail @mistake("has {name} twice") }

    angle = member.angle.map(written => written.decode<Angle>()) catch _ {
      fail @mistake("has an angle for {name} that isn't compass or signed")
    }

    delay = member.delay()
      else fail @mistake("has a delay_ms for {name} that isn't a whole number from 0 to 10000")
    members.push(Member { name, sensor, angle, delay })
  }

  Group { name: @name, members }
}

// Returns none for a bad one.
fn MemberDraft.delay(self) -> Duration? {
  written = @delay_ms else return 0s
  ms = try written.text().to_float()
  if ms != ms.floor() { return none }
  1ms * try ms.to_int(0, 10_000)
}

fn GroupDraft.mistake(self, fault: Str) -> Mistake { :bad_group(@name, fault) }

// The name of each sensor's value at the group's instant, such as wind.heading.
pub fn Group.value_names(self) -> List<Text> { @members.map(member => "{@name}.{member.name}") }

// Each member is the sensor that has its name.
pub spec fn Group.is_among(self, sensors: [Sensor]) -> Bool {
  every member in @members {
    member.sensor < sensors.size and sensors[member.sensor].name == member.name
  }
}
