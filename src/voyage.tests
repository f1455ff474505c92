// Takes a coordinator through random readings, answers, delays and crashes, and checks every row
// against a plain calculation from that row's own readings.
import ./coordinator { Coordinator }
import ./examples { at, describe, diamond }
import ./rows { Row }

type Level = Int where 0 <= it <= 3  // With few values, inputs often repeat.
type Which = Int where 0 <= it <= 2
type Pause = short | past_timeout | past_hung

type Event =
  | sense(a: Level?, b: Level?)
  | answer(Which)
  | answer_all
  | repeat_answer(Which)
  | crash(Which)
  | wait(Pause)

// What the diamond's helpers work out. The second refuses 0, and gives the same for 2 as for 3.
fn calculate(helper: Int, inputs: [Int]) -> List<Int>? {
  match helper {
    0 => [inputs[0] + 10, inputs[0] + 20]
    1 => if inputs[0] == 0 { none } else { [inputs[0] / 2] }
    else => [inputs[0] * 100 + inputs[1] * 10 + inputs[2]]
  }
}

// Where each helper's inputs and outputs are, in a row of a, b, w, x, y and z.
const input_cells: List<List<Int>> = [[0], [1], [3, 4, 0]]
const output_cells: List<List<Int>> = [[2, 3], [4], [5]]

data Sample { number: Int, time: Duration }
data Asked { ticket: Int, inputs: List<Int>, time: Duration }

data Process {
  is_running: Bool = false,
  // It crashed or was late, and hasn't answered in time since.
  is_sick: Bool = false,
  open: Asked? = none,
  last_inputs: List<Int>? = none,
  last_answer: Text? = none,
}

type Voyage {
  coordinator: Coordinator,
  processes: List<Process> = List.filled(3, Process {}),
  now: Duration = 0s,
  // The readings of a and b after each line.
  sets: List<[Sample?; 2]> = [[none, none]],
  last_row: Row? = none,
}

fn Voyage.apply(edit self, event: Event) {
  match event {
    :sense(a, b) => @sense([a, b])
    :answer(helper) => @answer(helper)
    :answer_all => for helper in 0..3 { @answer(helper) }
    :repeat_answer(helper) => if @processes[helper].last_answer is some(line) {
      @coordinator.hear(helper, line, at(@now))
      @processes[helper] = Process { is_sick: true }
    }
    :crash(helper) => {
      @coordinator.give_up_on(helper, :ended("crashed"), at(@now))
      @processes[helper] = Process { is_sick: true }
    }
    :wait(pause) => @now += match pause {
      :short => 300ms
      :past_timeout => 1s
      :past_hung => 11s
    }
  }

  @advance()
}

fn Voyage.sense(edit self, levels: [Level?; 2]) {
  var line = "", set = copy @sets[@sets.size - 1]
  for sensor, level in levels {
    number = level else continue
    line.add(" {if sensor == 0 { "a" } else { "b" }}={number}")
    set[sensor] = Sample { number, time: @now }
  }

  if not line.is_empty() { @sets.push(set) }
  @coordinator.record(line, at(@now))
}

fn Voyage.answer(edit self, helper: Int) {
  edit process = @processes[helper]
  asked = process.open.take() else return
  outputs = calculate(helper, asked.inputs).map(all => all.map(n => "{n}").join(" ")) else "error"
  line = "{asked.ticket} {outputs}"
  process.is_sick = @now - asked.time >= 1s
  process.last_answer = line
  @coordinator.hear(helper, line, at(@now))
}

fn Voyage.advance(edit self) {
  for edit process in @processes {
    if process.open is some(asked) and @now - asked.time >= 1s { process.is_sick = true }
  }

  if @coordinator.advance(at(@now)) is some(row) {
    @check(row)
    @last_row = row
  }

  for action in @coordinator.take_actions() {
    match action {
      :start(helper) => {
        expect not @processes[helper].is_running
        @processes[helper].is_running = true
      }
      :stop(helper) => {
        expect @processes[helper].is_sick
        @processes[helper] = Process { is_sick: true }
      }
      :ask(helper, question) => {
        inputs = question.inputs.map(input => input.text.to_int() else panic("it's an integer"))
        edit process = @processes[helper]
        expect process.is_running and process.open is none and process.last_inputs != inputs
        process.open = Asked { ticket: question.ticket, inputs, time: @now }
        process.last_inputs = inputs
      }
      :report(_) => {}
    }
  }
}

fn Voyage.check(self, row: Row) {
  expect row.set >= (@last_row?.set else 1)
  shown = row.cells.map(cell => match cell.value {
    :known(number, read_at) =>
      number.text.to_int().map(n => Sample { number: n, time: read_at - at(0s) })
    :unavailable(_) => none
  })

  expect shown[..2] == @sets[row.set][..]
  for helper, process in @processes {
    outputs = output_cells[helper].map(cell => shown[cell])
    if process.is_sick and outputs.all(output => output is none) { continue }

    inputs = input_cells[helper].filter_map(cell => shown[cell])
    if inputs.size == input_cells[helper].size
        and calculate(helper, inputs.map(input => input.number)) is some(expected) {
      time = inputs.map(input => input.time).min() else panic("each helper has inputs")
      expect process.is_running and outputs == expected.map(number => Sample.at(number, time))
    } else {
      expect outputs.all(output => output is none)
    }
  }
}

fn Sample.at(number: Int, time: Duration) -> Sample? { Sample { number, time } }

test "every row is right for its own readings, and all is well once the trouble stops" (
  events: List<Event>,
) {
  var voyage = Voyage { coordinator: Coordinator.new(diamond()) }
  voyage.advance()
  for event in events { voyage.apply(event) }

  voyage.apply(:sense(1, 2))
  for _ in 0..10 {
    voyage.apply(:wait(:short))
    voyage.apply(:answer_all)
  }

  row = voyage.last_row else panic("there were readings")
  expect row.set == voyage.sets.size - 1
  expect row.cells.map(cell => describe(cell.value)) == ["1", "2", "11", "21", "1", "2111"]
}
