// The event loop. It waits for readings, helpers and deadlines at once, tells the coordinator what
// happened, and does what it says.
import cores
import io
import system
import tasks
import ./coordinator { Coordinator }
import ./display { Display, Outbox }
import ./lines { Splitter }
import ./logbook { Backlog, Logbook }
import ./plan { Plan }
import ./processes { Processes }
import ./protocol

unique type Runner {
  coordinator: Coordinator,
  processes: Processes,
  // None once the readings have ended.
  feed: Splitter?,
  line_number: Int = 0,
}

// Turns the readings on standard input into rows on standard output, until the readings end or the
// task is canceled. Fails if either stream does.
pub fn run(plan: Plan, row_pause: Duration) {
  // Each of these stops every task for as long as its reader stalls.
  claim never uses Log except [logbook.write_messages]
  claim never uses Console except [io.write_stdout]

  // A write to a file stops its thread for as long as the disk stalls, so each has its own.
  with Display = Outbox.new(plan.backups), Logbook = Backlog.new() {
    cores.each(3, thread => match thread {
      0 => coordinate(plan)
      1 => display.write_rows(row_pause)
      else => logbook.write_messages()
    })
  }
}

fn coordinate(plan: Plan) {
  // The display gets each row that the coordinator makes, and nothing else.
  claim before Display.show(row, _) { last Coordinator.advance returned some(made) and made == row }
  claim after Coordinator.advance returned some(made) { Display.show(row: made) called }

  // A helper is sent only a question that the coordinator has just queued for it.
  claim before Processes.send(_, helper, line) {
    last Coordinator.take_actions returned actions and any action in actions {
      action is :ask(at, question)
        and at == helper
        and line == protocol.question_line(question.ticket, question.inputs)
    }
  }

  var runner = Runner {
    coordinator: Coordinator.new(plan),
    processes: Processes.new(),
    feed: Splitter.new(),
  }

  runner.run_to_end() catch e {
    (take runner.processes).finish()
    Logbook.close()
    fail e
  }

  Display.close()
  (take runner.processes).finish()
  Logbook.close()
}

fn Runner.run_to_end(edit self) {
  while not tasks.is_canceled() {
    now = Clock.monotonic()
    if @coordinator.advance(now) is some(row) { Display.show(row, now) }
    @take_actions()
    if @coordinator.is_finished() { return }
    @wait_until(@coordinator.next_deadline(now))
  }
}

fn Runner.take_actions(edit self) {
  for action in @coordinator.take_actions() {
    match action {
      :start(helper) => @start(helper)
      :ask(helper, question) =>
        @processes.send(helper, protocol.question_line(question.ticket, question.inputs))
      :stop(helper) => @processes.stop(helper)
      :report(cause) => @log(system.unquoted_line("{cause}"))
    }
  }
}

// A start takes a millisecond or more, during which nothing moves through any helper's pipes.
fn Runner.start(edit self, helper: Size) {
  // The pause that's reported is just the time between two readings of the clock.
  claim Coordinator.allow_for_pause.calls.size == 1
  claim before Coordinator.allow_for_pause(_, length) {
    last Clock.monotonic returned end
      and any Clock.monotonic() returned began { length == end - began }
  }

  began_at = Clock.monotonic()
  @processes.start(helper, @coordinator.plan.steps[helper].calculation.run)
  @coordinator.allow_for_pause(Clock.monotonic() - began_at)
}

// Waits for something to happen, and passes it on to the coordinator.
fn Runner.wait_until(edit self, deadline: MonotonicTime?) {
  // A deadline may have passed while processes were started. If the sleep then ended at once, the
  // readings that came meanwhile wouldn't be read, and their sensors would be shown as too old.
  time_left = if deadline is some(time) { max(time - Clock.monotonic(), 100us) } else { forever }
  is_reading = @feed is not none
  (_, input, _) =
    tasks.race(() => @processes.wait(), () => next_input(is_reading), () => tasks.sleep(time_left))

  now = Clock.monotonic()
  for news in @processes.take_news() {
    match news {
      :printed(helper, :whole(line)) => @coordinator.hear(helper, line, now)
      :printed(helper, :too_long) => @coordinator.give_up_on(helper, :out_of_step, now)
      :ended(helper, problem) => @coordinator.give_up_on(helper, problem, now)
      :paused(length) => @coordinator.allow_for_pause(length)
    }
  }

  match take input {
    :ok(chunk) => @read(chunk, now)
    :closed => @end_readings()
    :timed_out | :canceled => {}
    :failed(reason) => fail FeedFailed { reason: "{reason}" }
    :malformed => fail FeedFailed { reason: "the read broke" }
  }
}

pub data FeedFailed { reason: Text }

fn next_input(is_reading: Bool) -> Stdin.read {
  if is_reading { return Stdin.read(1 << 16) }
  _ = tasks.sleep(forever)
  :canceled
}

fn Runner.read(edit self, take chunk: List<u8>, now: MonotonicTime) {
  edit feed = @feed else panic("nothing is read after the end")
  for line in feed.split(chunk) {
    @line_number += 1
    match line {
      :whole(bytes) => @coordinator.record(bytes, now) catch _ {
        @skip(@line_number, "it isn't NAME=VALUE pairs")
      }
      :too_long => @skip(@line_number, "it's too long")
    }
  }

  Display.note_newest(@coordinator.readings.freeze(now))
}

fn Runner.end_readings(edit self) {
  if @feed.take() is some(feed) and feed.is_cut_off() {
    @skip(@line_number + 1, "it has no newline")
  }

  @coordinator.end_readings()
}

fn Runner.skip(edit self, line_number: Int, reason: LogLine) {
  @log("skipped line {line_number} of the readings: {reason}")
}

fn Runner.log(edit self, message: LogLine) {
  Logbook.note(message)
  time_lost = logbook.wait_for_room()
  if time_lost > 0s { @coordinator.allow_for_pause(time_lost) }
}
