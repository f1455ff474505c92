// Writes rows to standard output from a task of its own, so that a slow display holds up neither
// the readings nor the helpers. Only the newest row waits its turn.
import io
import tasks
import ./backups { Backup, are_one_deep, fall_back }
import ./readings { ReadingSet }
import ./rows { Row }

pub shared port Display = Outbox { show, note_newest, close, next, passes_over, is_done }

pub type Outbox {
  backups: List<Backup?>,
  waiting: Row? = none,
  // When the latest row was made.
  made_at: MonotonicTime = MonotonicTime.distant_past(),
  newest: ReadingSet? = none,
  has_just_passed_over: Bool = false,
  is_closed: Bool = false,
}
  claim are_one_deep(@backups)

type Delivery = row(Row) | closed

const changed = tasks.Notify.new()

pub fn Outbox.new(backups: [Backup?]) -> Outbox {
  proved require are_one_deep(backups)

  Outbox { backups }
}

fn Outbox.show(edit self, take row: Row, now: MonotonicTime) {
  claim @waiting == row

  @waiting = row
  @made_at = now
  changed.wake_all()
}

fn Outbox.note_newest(edit self, take set: ReadingSet?) { @newest = set }

fn Outbox.close(edit self) {
  @is_closed = true
  changed.wake_all()
}

fn Outbox.next(edit self) -> Delivery? {
  // A row is handed over once, and before the news that the display is closed.
  claim @waiting is none
  claim if old @waiting is some(row) { result == :row(row) } else { result is none | some(:closed) }

  if @waiting.take() is some(row) { :row(row) } else if @is_closed { :closed } else { none }
}

// Whether to leave out the row that `next` has just given, since it went stale while it waited and
// a fresh one is on its way. That one may be held up by a helper that has yet to time out.
fn Outbox.passes_over(edit self, row: Row, now: MonotonicTime) -> Bool {
  // The last set's last row is always written, and so is one of any two in a row.
  claim if result {
    not old @has_just_passed_over
      and @newest is some(set)
      and (set.number > row.set or @may_change_instruments())
  }

  claim @has_just_passed_over == result

  // A backup may have taken over since the last line was read.
  if edit @newest is some(set) { fall_back(edit set.values, @backups, now) }

  @has_just_passed_over = not @has_just_passed_over
    and @newest is some(set)
    and (set.number > row.set or @may_change_instruments())
    and set.renews(row.readings(set.values.size), @made_at, now)
  @has_just_passed_over
}

// Whether the same set may yet be given again, with a backup's reading in place of a stale one.
fn Outbox.may_change_instruments(self) -> Bool {
  claim if result { not @is_closed }

  not @is_closed and @backups.any(backup => backup is not none)
}

fn Outbox.is_done(self) -> Bool { @is_closed and @waiting is none }

// Returns once the display is closed and its last row is written, or when the task is canceled.
//
// A pipe takes hundreds of rows before a write has to wait, so `pause` is what keeps a display
// that's always slow from falling behind.
pub fn write_rows(pause: Duration) {
  while changed.wait_for_item(() => Display.next()) is :ok(:row(row)) {
    // The ages are taken only now, so they include the wait for the row before.
    now = Clock.monotonic()
    if Display.passes_over(row, now) { continue }
    io.write_stdout(row.line(now, Clock.now()))
    if pause > 0s { _ = changed.wait_until(pause, () => Display.is_done()) }
  }
}
