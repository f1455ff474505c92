// Writes the program's messages and the helpers' to standard error, from a thread of its own.
// `Log.line` would stop its caller, and so every row, for as long as the log's reader stalled.
import net
import tasks
import ./processes

pub locked port Logbook = Backlog {
  note,
  relay,
  is_worth_a_wait,
  note_stall,
  take_time_lost,
  close,
  next,
  has_ended,
}

pub type Backlog {
  lines: List<u8> = [],
  lost_count: Int = 0,
  has_stalled: Bool = false,
  // The wait that it took to find the stall, until it's been allowed for.
  time_lost: Duration = 0s,
  is_closed: Bool = false,
}

type Delivery = lines(List<u8>) | closed

const max_backlog_bytes = 1 << 20
const last_chance = 1s
const patience = 50ms
const changed = tasks.Notify.new()
const emptied = tasks.Notify.new()

// Logs one of the program's own messages. This may wait: see `wait_for_room`.
pub fn note(message: LogLine) {
  Logbook.note(message)
  wait_for_room()
}

// Logs a helper's bytes unchanged. This may wait too.
pub fn relay(bytes: [u8]) {
  Logbook.relay(bytes)
  wait_for_room()
}

pub fn Backlog.new() -> Backlog { Backlog {} }

fn Backlog.note(edit self, message: LogLine) { @relay(own_line(message)) }

fn own_line(message: LogLine) -> Text { "samemoment: {message}\n" }

// If there's no room, each line counts as a lost message, and so does a piece with no newline.
fn Backlog.relay(edit self, bytes: [u8]) {
  claim if old @lines.size < max_backlog_bytes {
    @lines == old @lines + bytes and @lost_count == old @lost_count
  } else {
    @lines == old @lines and @lost_count > old @lost_count
  }

  if @lines.size < max_backlog_bytes {
    @lines.extend(bytes)
  } else {
    @lost_count += max(bytes.count(byte => byte == '\n'), 1)
  }

  changed.wake_all()
}

fn Backlog.is_worth_a_wait(self) -> Bool { @lines.size >= max_backlog_bytes and not @has_stalled }

fn Backlog.note_stall(edit self, time_lost: Duration) {
  @has_stalled = true
  @time_lost = time_lost
}

fn Backlog.take_time_lost(edit self) -> Duration { replace(edit @time_lost, 0s) }

// A burst can fill the backlog before the log's thread has had a turn, so this gives it a moment. A
// log that needs more has stalled, and is never waited for again. Only that last wait is kept for
// `Logbook.take_time_lost`, so the shorter ones count toward the helpers' timeouts.
fn wait_for_room() {
  if not Logbook.is_worth_a_wait() { return }

  began_at = Clock.monotonic()
  has_room = tasks.uncanceled(forever, () => {
    emptied.wait_until(patience, () => not Logbook.is_worth_a_wait())
  })

  if not has_room { Logbook.note_stall(Clock.monotonic() - began_at) }
}

fn Backlog.close(edit self) {
  @is_closed = true
  changed.wake_all()
}

fn Backlog.next(edit self) -> Delivery? {
  if @lines.is_empty() {
    return if @is_closed { :closed } else { none }
  }

  lost = replace(edit @lost_count, 0)
  if lost > 0 {
    if @lines.last() != '\n' { @lines.push('\n') }  // A helper's line was cut short.
    @lines.extend(own_line("the log fell behind, and lost {lost} of its messages"))
  }

  emptied.wake_all()
  :lines(replace(edit @lines, []))
}

fn Backlog.has_ended(self) -> Bool { @is_closed }

// Returns once the logbook is closed and all is written, or soon after it's closed in any case. A
// cancel doesn't end it, since the last messages may say what went wrong.
pub fn write_messages() {
  tasks.uncanceled(forever, () => {
    tasks.cancel_when(write_until_closed, () => {
      if changed.wait_until(forever, () => Logbook.has_ended()) { _ = tasks.sleep(last_chance) }
    })
  })
}

fn write_until_closed() {
  // A write that can block is the last resort, where the other choice is to have no log.
  claim before Stderr.write(_) { processes.open_standard_error returned none }
  claim never uses Log except [Stderr.write]

  stream = processes.open_standard_error()
  while changed.wait_for_item(() => Logbook.next()) is :ok(:lines(lines)) {
    // If the log is broken, there's nowhere left to say so.
    if stream is some(log) { write_all(log, lines) } else { _ = Stderr.write(lines) }
  }
}

// `Net.write` would give up for good on a TCP connection that stalled for long.
fn write_all(log: net.ConnId, bytes: [u8]) {
  var done = 0
  while not tasks.is_canceled() {
    :sent(count) = Net.write_some(log, bytes[done..]) else return
    done += count
    if done == bytes.size { return }
    if count == 0 { _ = Net.wait_for_any([], [log]) }
  }
}
