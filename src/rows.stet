// The rows that go to the crew's display.
import json
import ./plan { Plan }
import ./readings { ReadingSet }
import ./values { Value }
import ./worksheet { Outcome }

pub data Cell { name: Text, value: Value }

// Every value for the set of readings with this number and date.
pub data Row { set: Int, date: MonotonicTime, cells: List<Cell> }

// Returns none while any value is pending.
pub fn Row.of(plan: Plan, set: ReadingSet, outcomes: [Outcome]) -> Row? {
  claim if result is some(row) {
    row.set == set.number
      and row.date == set.date
      and row.cells.size == plan.columns.size
      and every at, column in plan.columns {
        row.cells[at].name == column.name
          and worksheet.entry(column.source, set, outcomes) == row.cells[at].value
      }
  } else {
    any column in plan.columns { worksheet.entry(column.source, set, outcomes) is none }
  }

  var cells = List<Cell>()
  for column in plan.columns {
    cells.push(Cell {
      name: column.name,
      value: try worksheet.value_of(column.source, set, outcomes),
    })
  }

  Row { set: set.number, date: set.date, cells }
}

// The frozen set's values, which come first.
pub fn Row.readings(self, frozen_count: Size) -> List<Value> {
  @cells[..frozen_count].map(cell => cell.value)
}

// One line of JSON. The ages are as of `now`, and `time` is that same moment on the wall clock, so
// that a display can add the time that the line then spent in a pipe.
//
// The sensors' limits are applied as of `now` too, since a reading that was fresh when its set was
// frozen may have gone stale while the row waited for a helper or for the display.
pub fn Row.line(self, now: MonotonicTime, time: Moment) -> Text {
  // What's written for each cell is its value as of now, and never one that has gone stale.
  claim before value_json(value, at) {
    at == now and any cell in @cells { value == cell.value.as_of(now) }
  }

  var values = json.object()
  for cell in @cells {
    values = values.object(cell.name, value_json(cell.value.as_of(now), now))
  }

  row = json.object().int("set", @set).int("age_ms", age_ms(@date, now)).put("time", time)
  row.object("values", values).finish() + "\n"
}

fn value_json(value: Value, now: MonotonicTime) -> json.Writer {
  match value {
    :known(number, dating, backup) => {
      cell = json.object().raw("value", number.text).int("age_ms", age_ms(dating.date, now))
      if backup is some(name) { cell.text("from", name) } else { cell }
    }
    :unavailable(cause) => json.object().text("unavailable", "{cause}")
  }
}

// Rounds up, so that nothing looks fresher than it is.
fn age_ms(since: MonotonicTime, now: MonotonicTime) -> Int {
  claim 0 <= result * 1000 - (now - since).micros() < 1000

  (now - since).micros().ceil_div(1000)
}
