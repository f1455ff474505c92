// The plan's backups: sensors whose readings stand in for those of others.
import ./plan { Mistake, Sensor, positions_of }
import ./values { Value }

// A sensor's backup, and the backup's position among the plan's sensors.
pub data Backup { name: Text, sensor: Size }

// Returns each sensor's backup, or none for a sensor that has none.
pub fn backups_from(sensors: [Sensor]) -> List<Backup?> {
  claim if succeeds { are_backups_of(result, sensors) }

  positions = positions_of(sensors)
  sensors.map(sensor => backup_of(sensor, sensors, positions))
}

fn backup_of(sensor: Sensor, sensors: [Sensor], positions: Map<Text, Size>) -> Backup? {
  name = try sensor.backup
  at = positions.get(name) else fail Mistake.bad_backup(sensor.name, name, "isn't a sensor")
  if name == sensor.name {
    fail Mistake.bad_backup(sensor.name, name, "is the sensor itself")
  }

  if sensors[at].backup is not none {
    fail Mistake.bad_backup(sensor.name, name, "has a backup of its own")
  }

  Backup { name, sensor: at }
}

// Puts a backup's reading in place of each sensor's value that's unavailable at `now`, unless the
// backup's is too. The values begin with the sensors'.
pub fn fall_back(edit values: [Value], backups: [Backup?], now: MonotonicTime) {
  require backups.size <= values.size
  proved require are_one_deep(backups)
  claim every at in backups.size..values.size { values[at] == (old values)[at] }
  claim every at, choice in backups { has_fallen_back(values[at], at, choice, old values, now) }

  for at, choice in backups {
    backup = choice else continue
    if backup.stand_in(at, values, now) is some(value) { values[at] = value }
  }
}

// The backup's reading, under its name, if it would stand in for the value at this position.
pub fn Backup.stand_in(self, at: Size, values: [Value], now: MonotonicTime) -> Value? {
  :unavailable(_) = values[at].as_of(now) else return none
  :known(number, dating, _) = values[@sensor].as_of(now) else return none
  :known(number, dating, @name)
}

// Each is the sensor that was asked for, which has no backup of its own.
pub spec fn are_backups_of(backups: [Backup?], sensors: [Sensor]) -> Bool {
  backups.size == sensors.size and every at, sensor in sensors {
    backups[at]?.name == sensor.backup
      and if backups[at] is some(backup) {
        backup.sensor < sensors.size
          and sensors[backup.sensor].name == backup.name
          and sensors[backup.sensor].backup is none
      }
  }
}

// No backup has a backup of its own.
pub spec fn are_one_deep(backups: [Backup?]) -> Bool {
  every choice in backups {
    if choice is some(backup) {
      backup.sensor < backups.size and backups[backup.sensor] is none
    }
  }
}

spec fn has_fallen_back(
  value: Value,
  at: Int,
  choice: Backup?,
  before: [Value],
  now: MonotonicTime,
) -> Bool {
  if choice is some(backup)
      and before.get(at)?.as_of(now) is some(:unavailable(_))
      and before.get(backup.sensor)?.as_of(now) is some(:known(number, dating, _)) {
    value == :known(number, dating, backup.name)
  } else {
    before.get(at) == value
  }
}
