// Writes rows to standard output from a task of its own, so that a slow display holds up neither
// the readings nor the helpers. Only the newest row waits its turn.
import io
import tasks
import ./rows { Row }

pub shared port Display = Outbox { show, close, next }

pub type Outbox { waiting: Row? = none, is_closed: Bool = false }

type Delivery = row(Row) | closed

const changed = tasks.Notify.new()

pub fn Outbox.new() -> Outbox { Outbox {} }

fn Outbox.show(edit self, take row: Row) {
  @waiting = row
  changed.wake_all()
}

fn Outbox.close(edit self) {
  @is_closed = true
  changed.wake_all()
}

fn Outbox.next(edit self) -> Delivery? {
  if @waiting.take() is some(row) { :row(row) } else if @is_closed { :closed } else { none }
}

// Returns once the display is closed and its last row is written, or when the task is canceled.
pub fn write_rows() {
  while changed.wait_for_item(() => Display.next()) is :ok(:row(row)) {
    // The ages are taken only now, so they include the wait for the row before.
    io.write_stdout(row.line(Clock.monotonic(), Clock.now()))
  }
}
