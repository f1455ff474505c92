// Writes rows to standard output from a task of its own, so that a slow display holds up neither
// the readings nor the helpers. Only the newest row waits its turn.
import io
import tasks
import ./rows { Row }

pub shared port Display = Outbox { show, close, next, is_done }

pub type Outbox { waiting: Row? = none, is_closed: Bool = false }

type Delivery = row(Row) | closed

const changed = tasks.Notify.new()

pub fn Outbox.new() -> Outbox { Outbox {} }

fn Outbox.show(edit self, take row: Row) {
  claim @waiting == row

  @waiting = row
  changed.wake_all()
}

fn Outbox.close(edit self) {
  @is_closed = true
  changed.wake_all()
}

fn Outbox.next(edit self) -> Delivery? {
  // A row is handed over once, and before the news that the display is closed.
  claim @waiting is none
  claim if old @waiting is some(row) { result == :row(row) } else { result is none | some(:closed) }

  if @waiting.take() is some(row) { :row(row) } else if @is_closed { :closed } else { none }
}

fn Outbox.is_done(self) -> Bool { @is_closed and @waiting is none }

// Returns once the display is closed and its last row is written, or when the task is canceled.
//
// A pipe takes hundreds of rows before a write has to wait, so `pause` is what keeps a display
// that's always slow from falling behind.
pub fn write_rows(pause: Duration) {
  while changed.wait_for_item(() => Display.next()) is :ok(:row(row)) {
    // The ages are taken only now, so they include the wait for the row before.
    io.write_stdout(row.line(Clock.monotonic(), Clock.now()))
    if pause > 0s { _ = changed.wait_until(pause, () => Display.is_done()) }
  }
}
