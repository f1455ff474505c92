// Writes messages to standard error from a task of its own. `Log.line` would stop every task, and
// so every row, for as long as the log's reader stalled.
import net
import tasks
import ./processes

pub shared port Logbook = Backlog { note, close, next, has_ended }

pub type Backlog { lines: Text = "", lost_count: Int = 0, is_closed: Bool = false }

type Delivery = lines(Text) | closed

const max_backlog_bytes = 1 << 20
const last_chance = 1s
const changed = tasks.Notify.new()

pub fn Backlog.new() -> Backlog { Backlog {} }

fn Backlog.note(edit self, message: LogLine) {
  if @lines.size < max_backlog_bytes { @add(message) } else { @lost_count += 1 }
  changed.wake_all()
}

fn Backlog.add(edit self, message: LogLine) { @lines.add("samemoment: {message}\n") }

fn Backlog.close(edit self) {
  @is_closed = true
  changed.wake_all()
}

fn Backlog.next(edit self) -> Delivery? {
  if @lines.is_empty() {
    return if @is_closed { :closed } else { none }
  }

  lost = replace(edit @lost_count, 0)
  if lost > 0 { @add("the log fell behind, and lost {lost} of its messages") }
  :lines(replace(edit @lines, ""))
}

fn Backlog.has_ended(self) -> Bool { @is_closed }

// Returns once the logbook is closed and all is written, or soon after it's closed in any case. A
// cancel doesn't end it, since the last messages may say what went wrong.
pub fn write_messages() {
  tasks.uncanceled(forever, () => {
    tasks.cancel_when(write_until_closed, () => {
      if changed.wait_until(forever, () => Logbook.has_ended()) { _ = tasks.sleep(last_chance) }
    })
  })
}

fn write_until_closed() {
  // A write that can block is the last resort, where the other choice is to have no log.
  claim before Stderr.write(_) { processes.open_standard_error returned none }
  claim never uses Log except [Stderr.write]

  stream = processes.open_standard_error()
  while changed.wait_for_item(() => Logbook.next()) is :ok(:lines(lines)) {
    // If the log is broken, there's nowhere left to say so.
    if stream is some(log) { _ = Net.write(log, lines) } else { _ = Stderr.write(lines) }
  }
}
