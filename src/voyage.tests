// Takes a coordinator through random plans, readings, answers, delays and crashes, and checks every
// row's JSON against a plain calculation from that row's own readings. The model goes by names, so
// it shares neither the plan's sources nor its columns with the code.
import json
import ./coordinator { Coordinator }
import ./examples { at, calculation, draft, with_backups }
import ./group_model { Diary, Expected, Report, expected_at, group_of }
import ./plan { Calculation, Draft, Plan, Sensor, TimeLimit }
import ./rows { Row }

type Level = Int where 0 <= it <= 3  // With few values, inputs often repeat.
type Which = Int where 0 <= it <= 3

table Period   | length: Duration {
  short        | 100ms
  past_timeout | 1s
  past_hung    | 11s
}

type Event =
  | sense(a: Level?, b: Level?)
  | garble(is_a: Bool)
  | answer(Which)
  | answer_all
  // The healthy helpers answer all that they're asked, and the others stay silent.
  | settle
  | repeat_answer(Which)
  | crash(Which)
  // Time passes, and the coordinator wakes only at the deadlines that it gave.
  | wait(Period)
  // Time passes, and the coordinator doesn't get to run until the end of it.
  | stall(Period)

// What a helper works out, which its `run` names. A coarse one refuses 0, and gives the same for 2
// as for 3.
type Formula = digits | offset | coarse

fn calculate(helper: Calculation, inputs: [Int]) -> List<Int>? {
  var digits = 0
  for input in inputs { digits = digits * 10 + input }

  formula = Formula.from_name(helper.run) else panic("each helper runs a formula")
  if formula == :coarse and digits == 0 { return none }
  List.filled_by(helper.outputs.size, position => match formula {
    :digits => digits + position
    :offset => digits + 10 * (position + 1)
    :coarse => digits / 2 + position
  })
}

fn helper_with(formula: Formula, name: Str, inputs: Str, outputs: Str) -> Calculation {
  Calculation { ..calculation(name, inputs, outputs), run: formula.name }
}

// A helper of a random plan. Each input picks one of the values so far, counting from the newest.
// Those are either the live values and what comes of them, or the group's.
data Design {
  formula: Formula,
  inputs: Picks,
  has_two_outputs: Bool,
  is_impatient: Bool,
  reads_group: Bool,
}

type Picks = List<u8> where it.size <= 3

// With `delays`, both sensors are in group g.
data Boat {
  limits: [Period?; 2],
  fallback: Fallback?,
  delays: [DelayTicks; 2]?,
  helpers: [Design; 4],
  is_listed_backward: Bool,
}

// Which sensor has the other as its backup.
table Fallback | sensor: Str | backup: Str {
  a_to_b       | "a"         | "b"
  b_to_a       | "b"         | "a"
}

type DelayTicks = Int where 0 <= it <= 10

fn Boat.draft(self) -> Draft {
  var families: List<List<Text>> = [["a", "b"], ["g.a", "g.b"]], helpers = List<Calculation>()
  for number, design in @helpers {
    edit names = families[Int(design.reads_group and @delays is not none)]
    inputs = design.inputs.map(pick => names[names.size - 1 - pick % names.size]).join(" ")
    outputs = if design.has_two_outputs { "x{number} y{number}" } else { "x{number}" }
    var helper = helper_with(design.formula, "h{number}", inputs, outputs)
    if design.is_impatient { helper.timeout = 300ms }
    for name in helper.outputs { names.push(name) }
    helpers.push(helper)
  }

  if @is_listed_backward { helpers.reverse() }
  var written = draft("a b", helpers)
  for sensor, limit in @limits {
    if limit is some(period) {
      written.sensors[sensor].stale_after = TimeLimit(period.length * 2)
    }
  }

  if @fallback is some(pair) {
    written = with_backups(written, [(pair.sensor, pair.backup)])
  }

  if @delays is some([a, b]) {
    written.groups.push(group_of([
      Diary { sensor: "a", delay: tick_length * a, limit: none },
      Diary { sensor: "b", delay: tick_length * b, limit: none },
    ]))
  }

  written
}

// The helpers and the checks go by the whole part of a group's values. history.tests has the rest.
fn whole_part(number: F64) -> Int { (number + 1e-6).floor().to_int() else panic("it's small") }

// A value as the display sees it. A missing one names where the trouble began.
type Shown = number(Int, date: Duration) | missing(origin: Text)

// The sensors' own readings after a line of them, or all the values in a row.
data Sheet {
  set: Int,
  date: Duration,
  values: Map<Text, Shown>,
  // The `from` of each value that has one.
  backups: Map<Text, Text> = Map(),
}

// What a display reads from a row that's written at `now`.
fn read_back(row: Row, now: Duration) -> Sheet {
  sheet_from(row.line(at(now), Moment.epoch()), row.cells.map(cell => cell.name), now) catch e {
    panic("{e}")
  }
}

fn sheet_from(line: Str, names: [Text], now: Duration) -> Sheet {
  row = json.parse(line)
  var values = Map<Text, Shown>(), backups = Map<Text, Text>()
  for name in names {
    cell = row.at("values").at(name)
    if cell.at("from").opt_text() is some(backup) { backups[name] = backup }
    values[name] = if cell.at("unavailable").opt_text() is some(cause) {
      :missing(cause.cut(':').0)
    } else {
      value = cell.at("value")
      number = if name.starts_with("g.") { whole_part(value.float()) } else { value.int() }
      :number(number, now - cell.at("age_ms").int() * 1ms)
    }
  }

  date = now - row.at("age_ms").int() * 1ms
  Sheet { set: row.at("set").int(), date, values, backups }
}

data Asked { ticket: Int, inputs: List<Int>, time: Duration }

data Process {
  helper: Calculation,
  is_running: Bool = false,
  ended_at: Duration = 0s,
  // It crashed or was late, and hasn't answered in time since.
  is_sick: Bool = false,
  // It has answered while sick since the last row, so the next may still blame it.
  was_sick: Bool = false,
  open: Asked? = none,
  last_inputs: List<Text>? = none,
  last_answer: Text? = none,
}

fn Process.end(edit self, now: Duration) {
  if @is_running {
    self = Process { helper: @helper, ended_at: now, is_sick: true }
  }
}

fn Process.is_hung(self, now: Duration) -> Bool {
  @open is some(asked) and now - asked.time >= @helper.timeout + @helper.hung_after
}

// Only such a helper may hold up a row.
fn Process.is_awaited(self) -> Bool { @open is not none and not @is_sick }

type Voyage {
  coordinator: Coordinator,
  processes: List<Process>,
  now: Duration = 0s,
  // The readings before the first line, and after each.
  sets: List<Sheet>,
  // The readings of each of the group's sensors, if there's a group.
  diaries: List<Diary>,
  // For each set, the group's values if it's frozen at once, or when one of its readings goes
  // stale.
  freezes: List<List<(Duration, Expected)>> = [[]],
  last_row: Sheet? = none,
  // Every row so far, and when it came.
  rows: List<(Duration, Sheet)> = [],
  // Each helper whose timeout was waited out, and how many rows had come by then.
  timeouts: List<(Text, Int)> = [],
}

fn Voyage.new(written: Draft) -> Voyage {
  plan = Plan.new(written) catch mistake { panic("{mistake}") }
  expect plan.steps.size == written.helpers.size

  values = Map.of(written.sensors, sensor => (Text(sensor.name), Shown.missing(sensor.name)))
  diaries = plan.groups.flat_map(group => group.members.map(member => Diary {
    sensor: member.name,
    delay: member.delay,
    limit: written.sensors.first_where(sensor => sensor.name == member.name)?.stale_after,
  }))

  var voyage = Voyage {
    diaries,
    processes: plan.steps.map(step => Process { helper: step.calculation }),
    coordinator: Coordinator.new(plan),
    sets: [Sheet { set: 0, date: 0s, values }],
  }

  voyage.advance()
  voyage
}

fn Voyage.apply(edit self, event: Event) {
  count = @processes.size
  match event {
    :sense(a, b) => @sense([("a", a.map(n => "{n}")), ("b", b.map(n => "{n}"))])
    :garble(is_a) => @sense([(if is_a { "a" } else { "b" }, "nan")])
    :answer(which) => @answer(which % count)
    :answer_all => for helper in 0..count { @answer(helper) }
    :settle => while @processes.find_where(process => process.is_awaited()) is some(helper) {
      @answer(helper)
      @advance()
    }
    :repeat_answer(which) => if @processes[which % count].last_answer is some(line) {
      @coordinator.hear(which % count, line, at(@now))
      @processes[which % count].end(@now)
    }
    :crash(which) => {
      @coordinator.give_up_on(which % count, :ended("crashed"), at(@now))
      @processes[which % count].end(@now)
    }
    :wait(period) => @sleep_until(@now + period.length)
    :stall(period) => @move_clock(@now + period.length)
  }

  @advance()
}

fn Voyage.sleep_until(edit self, end: Duration) {
  while @now < end {
    deadline = (@coordinator.next_deadline(at(@now)) else at(end)) - at(0s)
    expect deadline > @now

    // Nothing falls due before the deadline.
    wake_at = min(deadline, end)
    @move_clock(wake_at - 1ms)
    @check_nothing_is_due()
    @move_clock(wake_at)
    @advance()
  }
}

fn Voyage.move_clock(edit self, now: Duration) {
  @now = now
  for edit process in @processes {
    if process.open is some(asked) and now - asked.time >= process.helper.timeout {
      if not process.is_sick { @timeouts.push((process.helper.name, @rows.size)) }
      process.is_sick = true
    }
  }
}

fn Voyage.sense(edit self, readings: [(Text, Text?)]) {
  var line = "", values = copy @sets[@sets.size - 1].values
  for (name, reading) in readings {
    text = reading else continue
    line.add(" {name}={text}")
    values[name] = if text.to_int() is some(n) { :number(n, @now) } else { :missing(name) }
    for edit diary in @diaries {
      if diary.sensor == name {
        diary.reports.push(Report { date: @now, number: text.to_int() })
      }
    }
  }

  if not line.is_empty() {
    @sets.push(Sheet { set: @sets.size, date: @now, values })
    expiries = @diaries.filter_map(diary => (try diary.reports.last()).date + (try diary.limit))
    times = [@now] + expiries.filter(time => time > @now)
    @freezes.push(times.map(time => (time, expected_at(@diaries, time))))
  }

  @coordinator.record(line, at(@now))
}

fn Voyage.answer(edit self, helper: Int) {
  edit process = @processes[helper]
  asked = process.open.take() else return
  outputs = calculate(process.helper, asked.inputs)
  line = "{asked.ticket} {outputs.map(all => all.map(n => "{n}").join(" ")) else "error"}"
  if process.is_sick { process.was_sick = true }
  process.is_sick = @now - asked.time >= process.helper.timeout
  process.last_answer = line
  @coordinator.hear(helper, line, at(@now))
}

fn Voyage.advance(edit self) {
  if @coordinator.advance(at(@now)) is some(row) {
    sheet = read_back(row, @now)
    expect sheet.set >= (@last_row?.set else 1)
    @check(sheet, @now)
    for period in Period.all {
      @check(read_back(row, @now + period.length), @now + period.length)
    }

    @last_row = sheet
    @rows.push((@now, sheet))
    for edit process in @processes { process.was_sick = false }
  }

  for action in @coordinator.take_actions() {
    match action {
      :start(helper) => {
        edit process = @processes[helper]
        expect not process.is_running and (not process.is_sick or @now >= process.ended_at + 1s)
        process.is_running = true
      }
      :stop(helper) => {
        expect not @processes[helper].is_running or @processes[helper].is_hung(@now)
        @processes[helper].end(@now)
      }
      :ask(helper, question) => {
        texts = question.inputs.map(input => input.text)
        inputs = question.inputs.map(input => whole_part(input.float()))
        edit process = @processes[helper]
        expect process.is_running and process.open is none and process.last_inputs != texts
        process.open = Asked { ticket: question.ticket, inputs, time: @now }
        process.last_inputs = texts
      }
      :report(_) => {}
    }
  }

  @check_nothing_is_due()
}

// Unless a healthy helper is at work, the display has the newest set, with every value that doesn't
// need a sick helper. This holds at every moment of the trouble, and not just after it.
fn Voyage.check_nothing_is_due(self) {
  expect not @processes.any(process => process.is_hung(@now))
  if @processes.any(process => process.is_awaited()) { return }

  expect @processes.all(process => process.is_running or @now < process.ended_at + 1s)
  expect (@last_row?.set else 0) == @sets.size - 1
  row = @last_row else return
  @check(row, @now)
  expect @shows_sensors(row, @now, @now) and @shows_group(row, expected_at(@diaries, @now), @now)
}

// The row is right, if it's written at this time.
fn Voyage.check(self, row: Sheet, time: Duration) {
  readings = @sets[row.set]
  expect row.date == readings.date

  // The set was frozen between its line and now, and only an expiry can have changed it.
  expiries = @coordinator.plan.sensors.filter_map(sensor => readings.expiry(sensor))
  times = [row.date] + expiries.filter(expiry => row.date < expiry <= @now)
  expect times.any(frozen_at => @shows_sensors(row, frozen_at, time))

  expect @freezes[row.set].any(((frozen_at, group)) => {
    frozen_at <= @now and @shows_group(row, group, time)
  })

  for process in @processes { process.check(row) }
}

fn Sheet.expiry(self, sensor: Sensor) -> Duration? {
  :number(_, date) = @values[sensor.name] else return none
  date + try sensor.stale_after
}

fn Sheet.reading_at(self, sensor: Sensor, time: Duration) -> Shown {
  is_stale = @expiry(sensor) is some(expiry) and time >= expiry
  if is_stale { :missing(sensor.name) } else { @values[sensor.name] }
}

// Whether a row that's written at this time has the sensors' values, and no other `from`, for a set
// that was frozen at `frozen_at`.
fn Voyage.shows_sensors(self, row: Sheet, frozen_at: Duration, time: Duration) -> Bool {
  (readings, sensors) = (@sets[row.set], @coordinator.plan.sensors)
  var backups = Map<Text, Text>()
  for sensor in sensors {
    var shown = readings.reading_at(sensor, time)
    if sensors.first_where(other => sensor.backup == other.name) is some(backup)
        and readings.reading_at(sensor, frozen_at) is :missing(_)
        and readings.reading_at(backup, frozen_at) is :number(_, _) {
      shown = readings.reading_at(backup, time)
      if shown is :number(_, _) { backups[sensor.name] = backup.name }
    }

    if row.values[sensor.name] != shown { return false }
  }

  row.backups == backups
}

// Whether a row that's written at this time has these values for the group.
fn Voyage.shows_group(self, row: Sheet, group: Expected, time: Duration) -> Bool {
  every member, diary in @diaries {
    row.values["g.{diary.sensor}"] == match group {
      :blamed(origin) => :missing(origin)
      :numbers(_, _, some(expiry)) if expiry <= time => :missing("g")
      :numbers(numbers, oldest, _) => :number(whole_part(numbers[member]), oldest)
    }
  }
}

// The helper's outputs are right for the row's own inputs, or are missing for a good reason.
fn Process.check(self, row: Sheet) {
  var inputs = List<Int>(), oldest = row.date, culprits = List<Text>()
  for name in @helper.inputs {
    match row.values[name] {
      :number(number, date) => {
        inputs.push(number)
        oldest = min(oldest, date)
      }
      :missing(origin) => culprits.push(origin)
    }
  }

  expected = if culprits.is_empty() { calculate(@helper, inputs) } else { none }

  // It may have refused inputs that have gone stale since.
  if @is_sick or @was_sick or (expected is none and @last_answer?.ends_with("error") == true) {
    culprits.push(@helper.name)
  }

  outputs = @helper.outputs.map(name => row.values[name])
  if outputs[0] is :missing(origin) {
    expect culprits.has(origin) and outputs.all(output => output == outputs[0])
  } else {
    expect @is_running
    expect outputs == expected.map(numbers => numbers.map(n => Shown.number(n, oldest)))
  }
}

// Takes the steps, and then has the readings hold still and every helper answer promptly. Returns
// the last row.
fn sail(written: Draft, events: [Event]) -> Sheet {
  var voyage = Voyage.new(written)
  for event in events { voyage.apply(event) }

  voyage.apply(:sense(1, 2))
  for _ in 0..30 {
    voyage.apply(:wait(:short))
    voyage.apply(:answer_all)
  }

  row = voyage.last_row else panic("there were readings")
  expect row.set == voyage.sets.size - 1

  // By now no helper has an excuse.
  for edit process in voyage.processes { process.is_sick = false }
  voyage.check(row, voyage.now)
  row
}

test "every row is right for its own readings, and all is well once the trouble stops" (
  events: List<Event>,
) {
  diamond = draft("a b", [
    helper_with(:offset, "left", "a", "w x"),
    helper_with(:coarse, "right", "b", "y"),
    helper_with(:digits, "join", "x y a", "z"),
  ])

  row = sail(diamond, events)
  expect row.values.values() == [1, 2, 11, 21, 1, 2111].map(n => Shown.number(n, row.date))
}

test "with any plan, every row is right for its readings, and all is well once the trouble stops" (
  boat: Boat,
  events: List<Event>,
) {
  _ = sail(boat.draft(), events)
}

test "rows keep coming while a helper stays down or silent" (boat: Boat, victim: Which) {
  var voyage = Voyage.new(boat.draft())
  keeps_crashing = each(true, false)
  for tick in 0..15 {
    voyage.apply(:sense(tick % 4, tick % 3))
    if keeps_crashing { voyage.apply(:crash(victim)) }
    for _ in 0..8 {
      for helper in 0..4 {
        if helper != victim { voyage.apply(:answer(helper)) }
      }
    }

    // The victim may hold up rows only until its first timeout.
    if voyage.processes[victim].is_sick { expect voyage.last_row?.set == tick + 1 }
    voyage.apply(:wait(:past_timeout))
  }
}

// From this tick on, a helper gives no answers. It may also crash, some ticks later.
data Mishap { tick: Ticks, crashes_after: Ticks? }
type Ticks = Int where 0 <= it <= 12
type Spells = List<[Mishap?; 4]> where it.size <= 3

fn Voyage.apply_without_losing_a_sensor(edit self, event: Event) {
  @apply(event)
  if @last_row is some(row) {
    expect row.values["a"] is :number(_, _) and row.values["b"] is :number(_, _)
  }
}

// The sensors report, the helpers that have had no mishap answer at once, and 100 ms pass.
fn Voyage.weather(edit self, tick: Int, mishaps: [Mishap?; 4], is_a_silent: Bool = false) {
  a: Level? = if is_a_silent { none } else { tick % 4 }
  var events: List<Event> = [:sense(a, tick / 3 % 4)], answers = List<Event>()
  for helper, fate in mishaps {
    if fate is some(mishap) and tick >= mishap.tick {
      if mishap.crashes_after == tick - mishap.tick { events.push(:crash(helper)) }
    } else {
      answers.push(:answer(helper))
    }
  }

  // One round of answers may finish the set in hand, and then the newest needs another.
  for event in events + answers + answers + [:wait(:short)] + answers + answers {
    @apply_without_losing_a_sensor(event)
  }
}

// The other voyages accept any reading that's too old for its row, whatever made the row so late.
test "however helpers fail, no sensor that keeps reporting is lost" (boat: Boat, spells: Spells) {
  var voyage = Voyage.new(Boat { ..boat, limits: [:short, :short] }.draft())
  for mishaps in spells {
    for tick in 0..30 { voyage.weather(tick, mishaps) }

    // An answer that came before its timeout would make this a slow helper, and not a failed one.
    while voyage.processes.any(process => process.is_awaited()) { voyage.weather(29, mishaps) }
    for tick in 0..15 { voyage.weather(tick, [none; 4]) }
  }
}

test "however helpers fail, a sensor that falls silent isn't lost if its backup keeps reporting" (
  boat: Boat,
  mishaps: [Mishap?; 4],
  silence: (Ticks, Ticks),
) {
  var voyage = Voyage.new(Boat { ..boat, limits: [:short, :short], fallback: :a_to_b }.draft())
  (begins, length) = silence
  for tick in 0..40 {
    voyage.weather(tick, mishaps, begins <= tick <= begins + length * 2)
  }
}

// What a helper does with one question, and how long after it's asked.
type Turn = answers(Duration) | crashes(Duration)

const line_gap = 50ms
const tick_length = 10ms

// Line N is "a=N b=N". `turn` is given a helper's name and the number of its question, from 1.
fn race(written: Draft, line_count: Int, turn: fn(Str, Int) -> Turn) -> Voyage {
  var voyage = Voyage.new(written)
  for line in 1..=line_count {
    voyage.sense([("a", "{line}"), ("b", "{line}")])
    voyage.advance()
    voyage.work_for(line_gap, turn)
  }

  voyage
}

fn Voyage.work_for(edit self, length: Duration, turn: fn(Str, Int) -> Turn) {
  end = @now + length
  while @now < end {
    while @due_event(turn) is some(event) { @apply(event) }
    @sleep_until(@now + tick_length)
  }
}

fn Voyage.due_event(self, turn: fn(Str, Int) -> Turn) -> Event? {
  for helper, process in @processes {
    asked = process.open else continue
    match turn(process.helper.name, asked.ticket) {
      :answers(time) => if @now >= asked.time + time { return :answer(helper) }
      :crashes(time) => if @now >= asked.time + time { return :crash(helper) }
    }
  }

  none
}

// Each of these values is its set's number in every row, and no wait for a row was longer.
fn Voyage.expect_steady(self, names: [Str], longest_wait: Duration) {
  var previous = 0s
  for (time, row) in @rows {
    for name in names { expect row.values[name] == :number(row.set, row.date) }
    expect row.backups.is_empty()
    expect time - previous <= longest_wait
    previous = time
  }

  expect @now - previous <= longest_wait
}

// Each helper answers with its one input.
fn echoes(input_of_y: Str) -> Draft {
  var written = draft("a b", [
    helper_with(:digits, "x", "a", "x"),
    helper_with(:digits, "y", input_of_y, "y"),
    helper_with(:digits, "z", "b", "z"),
  ])

  written.sensors[1].stale_after = 500ms
  written
}

test "helpers that fail by turns cost no other value, and rows keep coming" {
  voyage = race(echoes("a"), 300, (name, question) => :answers(match (name, question % 2) {
    ("x", 0) | ("y", 1) => 1100ms
    ("z", _) => 50ms
    else => 0s
  }))

  voyage.expect_steady(["b", "z"], 2500ms)
}

fn tenth_is_late(name: Str, question: Int) -> Turn {
  :answers(match (name, question) {
    ("x", 10) => 1020ms
    ("y", 10) => 1500ms
    ("z", _) => 50ms
    else => 0s
  })
}

test "a helper that fails just as the one that it reads recovers costs no other value" {
  var voyage = race(echoes("x"), 120, tenth_is_late)
  voyage.work_for(200ms, tenth_is_late)
  voyage.expect_steady(["b", "z"], 2500ms)
  expect voyage.last_row is some(row) and row.values.all((_, value) => value is :number(120, _))
}

// A helper's usual time is within any timeout. It goes round its slips, one for each question.
data Habit { usual_ticks: UsualTicks, slips: [Slip?; 5] }
type UsualTicks = Int where 0 <= it <= 29
type Slip = is_late_by(SlipTicks) | crashes_after(SlipTicks)
type SlipTicks = Int where 0 <= it <= 100

fn Habit.turn(self, question: Int, timeout: Duration) -> Turn {
  match @slips[question % 5] {
    none => :answers(tick_length * @usual_ticks)
    some(:is_late_by(ticks)) => :answers(timeout + tick_length * ticks)
    some(:crashes_after(ticks)) => :crashes(tick_length * ticks)
  }
}

test "in whatever order helpers fail and recover, rows keep coming with every other value" (
  boat: Boat,
  habits: [Habit; 4],
) {
  _ = race_by_habit(Boat { ..boat, delays: none }, habits, 0s)
}

type WithinGap = Int where 1 <= it <= 5

test "however helpers fail, a group keeps its values, though they go stale before its sensors'" (
  boat: Boat,
  habits: [Habit; 4],
  delay: WithinGap,
) {
  // The group's instant falls between the last two lines, or on the one before.
  voyage = race_by_habit(Boat { ..boat, delays: [0, delay] }, habits, line_gap)
  for (_, row) in voyage.rows {
    if row.set > 1 {
      expect row.values["g.b"] == :number(row.set, row.date - line_gap)
    }
  }
}

// Expects both sensors in every row. Their limit has `slack` beyond what their own values need.
fn race_by_habit(boat: Boat, habits: [Habit; 4], slack: Duration) -> Voyage {
  var written = Boat { ..boat, is_listed_backward: false }.draft()
  var ready_after = Map<Text, Duration>(), usual_time = 0s, longest_wait = line_gap
  for number, helper in written.helpers {
    begins = helper.inputs.filter_map(name => ready_after.get(name)).max() else 0s
    ends = begins + tick_length * habits[number].usual_ticks
    for name in helper.outputs { ready_after[name] = ends }
    usual_time = max(usual_time, ends)
    longest_wait += helper.timeout
  }

  // Healthy helpers only just meet this limit, so any time that's lost to the others shows.
  limit = TimeLimit(line_gap + usual_time + tick_length + slack)
  for edit sensor in written.sensors { sensor.stale_after = limit }

  voyage = race(written, 100, (name, question) => {
    number = written.helpers.find_where(helper => helper.name == name) else panic("it's a helper")
    habits[number].turn(question, written.helpers[number].timeout)
  })

  // Each helper may cost its timeout and one fresh start.
  voyage.expect_steady(["a", "b"], longest_wait + usual_time * 5)
  expect Set.of(voyage.timeouts).size == voyage.timeouts.size
  voyage
}
