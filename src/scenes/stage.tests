// The scenes in this folder run the real main on a simulated machine, by `on_board` in main.tests.
// This file scripts their helpers, sends their input and reads their rows.
import exec { Script, ScriptStep }
import json
import sim
import tasks
import server/scenarios { HostProcess, start_command }

with scenarios

// A simulation otherwise resumes tasks a little late.
pub fn keep_exact_time() { sim.set_max_delay(0ms) }

// The helper expects each question in turn, and takes `time` over its answer. Then it falls silent,
// as it does at any question that it doesn't expect.
pub fn script(helper: Str, time: Duration, exchanges: [(Text, Text)]) {
  var steps = List<ScriptStep>()
  for (question, answer) in exchanges {
    steps.extend([:read_until("{question}\n"), :sleep(time), :stdout("{answer}\n")])
  }

  Exec.register("/bin/sh", Script { steps: steps + [:read_to_end] }, ["./{helper}"])
}

// The exchanges of a helper that gives these outputs in turn, whatever it's asked.
pub fn to_any_questions(outputs: [F64]) -> List<(Text, Text)> {
  List.filled_by(outputs.size, at => (Text(""), "{at + 1} {outputs[at]}"))
}

pub fn feed(program: HostProcess, line: Str, then_wait: Duration) {
  program.type_text("{line}\n")
  _ = tasks.sleep(then_wait)
}

// Starts the program, and then sends each line at its millisecond. Returns the rows that have come
// by `end_ms`.
pub fn play(lines: [(Int, Text)], end_ms: Int, options: Str = "") -> List<Row> {
  play_pieces(lines.map(((ms, line)) => (ms, "{line}\n".into_bytes())), end_ms, options)
}

// Like `play`, for input that isn't sent in whole lines.
pub fn play_pieces(pieces: [(Int, List<u8>)], end_ms: Int, options: Str = "") -> List<Row> {
  program = start_command("{options} plan")
  _ = tasks.sleep(100ms)
  began_at = Clock.now()
  for at, (ms, piece) in pieces {
    program.type_bytes(piece)
    _ = tasks.sleep(1ms * ((pieces.get(at + 1)?.0 else end_ms) - ms))
  }

  rows_in(program.stdout(), began_at)
}

// A row as a display reads it.
pub data Row { set: Int, written_ms: Int, age_ms: Int, cells: List<Cell> }

// `shown` is the number, or the reason that there's none. Only a number has an age.
pub data Cell { name: Text, shown: Text, age_ms: Int?, from: Text? }

// Each row's `written_ms` is counted from `began_at`.
pub fn rows_in(output: Str, began_at: Moment = Moment.epoch()) -> List<Row> {
  output.lines().map(line => read_row(line, began_at) catch e { panic("{line}: {e}") })
}

fn read_row(line: Str, began_at: Moment) -> Row {
  row = json.parse(line)
  Row {
    set: row.at("set").int(),
    // The simulated wall clock adds varying microseconds to the true millisecond.
    written_ms: row.at("time").decode<Moment>().ms() - began_at.ms(),
    age_ms: row.at("age_ms").int(),
    cells: row.at("values").entries().map(entry => read_cell(entry.name, entry.value)),
  }
}

fn read_cell(name: Str, cell: json.Node) -> Cell {
  (reason, age_ms) = (cell.at("unavailable").opt_text(), cell.at("age_ms").opt_int())
  expect (reason is none) == (age_ms is not none)
  shown = reason else "{cell.at("value").float()}"
  Cell { name, shown, age_ms, from: cell.at("from").opt_text() }
}

pub fn Row.names(self) -> List<Text> { @cells.map(cell => cell.name) }

pub fn Row.cell(self, name: Str) -> read Cell {
  @cells.first_where(cell => cell.name == name) else panic("the row has no {name}")
}

// As in "7", "7 from b" or "x: hung".
pub fn Row.value(self, name: Str) -> Text { @cell(name).describe(with_age: false) }

// The set and the values, as in "2: 7 from b, 7, x: hung".
pub fn Row.summary(self) -> Text {
  "{@set}: {@cells.map(cell => cell.describe(with_age: false)).join(", ")}"
}

// Adds the time and the ages, as in "300 ms, set 2: 7@100 from b, 7@100, x: hung".
pub fn Row.in_full(self) -> Text {
  "{@written_ms} ms, set {@set}: {@cells.map(cell => cell.describe(with_age: true)).join(", ")}"
}

fn Cell.describe(self, with_age: Bool) -> Text {
  var text = @shown
  if with_age and @age_ms is some(age) { text.add("@{age}") }
  if @from is some(backup) { text.add(" from {backup}") }
  text
}

pub fn summaries(output: Str) -> List<Text> { rows_in(output).map(Row.summary) }
