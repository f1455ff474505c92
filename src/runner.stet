// The event loop. It waits for readings, helpers and deadlines at once, tells the coordinator what
// happened, and does what it says.
import cores
import io
import system
import tasks
import ./coordinator { Coordinator }
import ./display { Display, Outbox }
import ./feed { Feed, Inbox }
import ./lines { ReadingSplitter }
import ./logbook { Backlog, Logbook }
import ./plan { Plan }
import ./processes { Processes }
import ./protocol

unique type Runner {
  coordinator: Coordinator,
  processes: Processes,
  // None once the readings have ended.
  splitter: ReadingSplitter?,
  line_number: Int = 0,
  // Some has been taken in since the coordinator last advanced.
  has_new_input: Bool = false,
}

// Turns the readings on standard input into rows on standard output, until the readings end or the
// task is canceled. Fails if either stream does.
pub fn run(plan: Plan, pace: Duration) {
  // Each of these stops every task for as long as its reader stalls.
  claim never uses Log except [logbook.write_messages]
  claim never uses Console except [io.write_stdout]

  // A write to a file stops its thread for as long as the disk stalls, so each has its own.
  with Feed = Inbox.new(), Display = Outbox.new(plan.backups), Logbook = Backlog.new() {
    cores.each(4, thread => match thread {
      0 => coordinate(plan)
      1 => feed.read_input()
      2 => display.write_rows(pace)
      else => logbook.write_messages()
    })
  }
}

fn coordinate(plan: Plan) {
  // The display gets each row that the coordinator makes, and nothing else.
  claim before Display.show(row, _) { last Coordinator.advance returned some(made) and made == row }
  claim after Coordinator.advance returned some(made) { Display.show(row: made) called }

  // A helper is sent only a question that the coordinator has just queued for it.
  claim before Processes.send(_, helper, line) {
    last Coordinator.take_actions returned actions and any action in actions {
      action is :ask(at, question)
        and at == helper
        and line == protocol.question_line(question.ticket, question.inputs)
    }
  }

  var runner = Runner {
    coordinator: Coordinator.new(plan),
    processes: Processes.new(),
    splitter: ReadingSplitter.new(),
  }

  runner.run_to_end() catch e {
    (take runner.processes).finish()
    Logbook.close()
    fail e
  }

  Display.close()
  (take runner.processes).finish()
  Logbook.close()
}

fn Runner.run_to_end(edit self) {
  while not tasks.is_canceled() {
    now = Clock.monotonic()
    if @coordinator.advance(now) is some(row) { Display.show(row, now) }
    @has_new_input = false
    @take_actions()

    // Nothing newer will replace the last set, so it doesn't wait for the restarted helpers' news.
    if @has_new_input and @splitter is none { continue }
    if @coordinator.is_finished() { return }
    @wait_until(if @has_new_input { now } else { @coordinator.next_deadline(now) })
  }
}

fn Runner.take_actions(edit self) {
  var called_off = Set<Size>()
  for action in @coordinator.take_actions() {
    match action {
      :start(helper) => if @coordinator.reason_to_stay_down(helper) is some(problem) {
        @coordinator.give_up_on(helper, problem, Clock.monotonic())
        called_off.add(helper)
      } else {
        @start(helper)
      }
      :ask(helper, _) if called_off.has(helper) => {}
      :ask(helper, question) =>
        @processes.send(helper, protocol.question_line(question.ticket, question.inputs))
      :stop(helper) => @processes.stop(helper)
      :report(cause) => {
        logbook.note(system.unquoted_line("{cause}"))
        @allow_for_stalled_log()
      }
    }
  }
}

// A start takes a millisecond or more, during which nothing moves through any helper's pipes. The
// readings are taken in after each, so that a long run of starts doesn't fill the feed.
fn Runner.start(edit self, helper: Size) {
  // The time that's allowed for is just the time between two readings of the clock.
  claim if succeeds { Coordinator.allow_for_lost_time.calls.size == 1 }
  claim before Coordinator.allow_for_lost_time(_, length) {
    last Clock.monotonic returned end
      and any Clock.monotonic() returned began { length == end - began }
  }

  began_at = Clock.monotonic()
  @processes.start(helper, @coordinator.plan.steps[helper].calculation.run)
  @take_in_readings()

  // Any wait for the log is part of the time that's measured here, and mustn't count twice.
  _ = Logbook.take_time_lost()
  @coordinator.allow_for_lost_time(Clock.monotonic() - began_at)
}

// Waits for something to happen, and passes it on to the coordinator.
fn Runner.wait_until(edit self, deadline: MonotonicTime?) {
  // A deadline may have passed while processes were started. If the sleep then ended at once, the
  // answers and exits that came meanwhile wouldn't be heard.
  time_left = if deadline is some(time) { max(time - Clock.monotonic(), 100us) } else { forever }
  _ = tasks.race(() => @processes.wait(), feed.wait, () => tasks.sleep(time_left))

  now = Clock.monotonic()
  for news in @processes.take_news() {
    match news {
      :printed(helper, :whole(line)) => @coordinator.hear(helper, line, now)
      :printed(helper, :too_long) => @coordinator.give_up_on(helper, :out_of_step, now)
      :ended(helper, problem) => @coordinator.give_up_on(helper, problem, now)
      :logged(bytes) => {
        logbook.relay(bytes)
        @allow_for_stalled_log()
      }
    }
  }

  @take_in_readings()
  @allow_for_stalled_log()
}

// Call this after anything that may have logged, since no answer is heard while the log is awaited.
fn Runner.allow_for_stalled_log(edit self) {
  time_lost = Logbook.take_time_lost()
  if time_lost > 0s { @coordinator.allow_for_lost_time(time_lost) }
}

pub data FeedFailed { reason: Text }

// Passes on all that has been read.
fn Runner.take_in_readings(edit self) {
  arrivals = Feed.take_arrivals()
  if arrivals.is_empty() { return }

  for arrival in take arrivals {
    match take arrival {
      :chunk(bytes, read_at) => @record_lines(bytes, read_at)
      :ended => @end_readings()
      :failed(reason) => fail FeedFailed { reason }
    }
  }

  @has_new_input = true
  Display.note_newest(@coordinator.readings.freeze(Clock.monotonic()))
}

fn Runner.record_lines(edit self, take chunk: List<u8>, read_at: MonotonicTime) {
  edit splitter = @splitter else panic("nothing is read after the end")
  for (line, date) in splitter.split(chunk, read_at) {
    @line_number += 1
    match line {
      :whole(bytes) => @coordinator.record(bytes, date) catch _ {
        log_skipped(@line_number, "it isn't NAME=VALUE pairs")
      }
      :too_long => log_skipped(@line_number, "it's too long")
    }
  }
}

fn Runner.end_readings(edit self) {
  @coordinator.end_readings()
  if @splitter.take() is some(splitter) and splitter.is_cut_off() {
    log_skipped(@line_number + 1, "it has no newline")
  }
}

fn log_skipped(line_number: Int, reason: LogLine) {
  logbook.note("skipped line {line_number} of the readings: {reason}")
}
