// Writes rows to standard output from a thread of its own, so that a slow display or disk holds up
// neither the readings nor the helpers. Only the newest row waits its turn.
import io
import tasks
import ./backups { Backup, are_one_deep, fall_back }
import ./readings { ReadingSet }
import ./rows { Row }

pub locked port Display = Outbox { show, note_newest, close, next, is_done }

pub type Outbox {
  backups: List<Backup?>,
  waiting: Row? = none,
  // What has gone stale in it since this time is a reason to pass it over.
  stale_since: MonotonicTime = MonotonicTime.distant_past(),
  // The waiting row has been passed over. It's kept in case it turns out to be the last of all.
  is_held_back: Bool = false,
  newest: ReadingSet? = none,
  // The rows that have been passed over since one was last written.
  left_out: LeftOut? = none,
  is_closed: Bool = false,
}
  claim are_one_deep(@backups)
  claim every method except [next, next_at, passes_over] { @left_out == old @left_out }

type LeftOut = one_that_went_stale | one_for_a_backup(at: MonotonicTime) | two
type Delivery = row(Row, now: MonotonicTime) | closed

const changed = tasks.Notify.new()

pub fn Outbox.new(backups: [Backup?]) -> Outbox {
  proved require are_one_deep(backups)

  Outbox { backups }
}

fn Outbox.show(edit self, take row: Row, now: MonotonicTime) {
  claim @waiting == row and not @is_held_back

  // The backup's row is on its way then, even if the sensor comes back before this one's turn.
  @stale_since = if @is_at_changeover(row, now, now) { row.date } else { now }
  @waiting = row
  @is_held_back = false
  changed.wake_all()
}

fn Outbox.note_newest(edit self, take set: ReadingSet?) { @newest = set }

fn Outbox.close(edit self) {
  @is_closed = true
  changed.wake_all()
}

// The clock is read under the lock, so that it's never behind the row's own dates.
fn Outbox.next(edit self) -> Delivery? { @next_at(Clock.monotonic()) }

fn Outbox.next_at(edit self, now: MonotonicTime) -> Delivery? {
  // A row is handed over once, and the last of all always is, before the news that it was the last.
  claim if old @waiting is some(row) {
    (result == :row(row, now) and @waiting is none)
      or (result is none and @waiting == row and not @is_closed)
  } else {
    @waiting is none and (result == :closed or (result is none and not @is_closed))
  }

  // Any other is held back just if it's passed over.
  claim if result is some(:row(_, _)) and not @is_closed { Outbox.passes_over returned false }
  claim if old @waiting is not none and result is none and not old @is_held_back {
    Outbox.passes_over returned true
  }

  row = @waiting else return if @is_closed { :closed } else { none }
  if not @is_closed and (@is_held_back or @passes_over(row, now)) {
    @is_held_back = true
    return none
  }

  @waiting = none
  :row(row, now)
}

// Whether to leave out the waiting row, since it has gone stale and a fresh one is on its way. That
// one may be held up by a helper that has yet to time out.
fn Outbox.passes_over(edit self, row: Row, now: MonotonicTime) -> Bool {
  // The newest set's row is passed over only where a backup has taken over.
  claim if result {
    old @newest is some(set) and (set.number > row.set or (old self).has_taken_over(row, now, now))
  }

  // There any row is, but a second only if it was already stale with the first. A third never is.
  claim match old @left_out {
    none => if (old self).has_taken_over(row, now, now) { @left_out == :one_for_a_backup(now) }
    some(:one_that_went_stale) => result == (old self).has_taken_over(row, now, now)
    some(:one_for_a_backup(at)) => result == (old self).has_taken_over(row, at, now)
    some(:two) => not result
  }

  claim result == (@left_out is not none)
  claim (@left_out == :two) == (result and old @left_out is not none)

  stale_by = if @left_out is some(:one_for_a_backup(at)) { min(at, now) } else { now }
  is_at_changeover = @is_at_changeover(row, stale_by, now)
  @left_out = match @left_out {
    none if is_at_changeover => :one_for_a_backup(now)
    none if @has_fresher_set(row, now) => :one_that_went_stale
    some(:one_that_went_stale | :one_for_a_backup(_)) if is_at_changeover => :two
    _ => none
  }

  @left_out is not none
}

fn Outbox.has_fresher_set(self, row: Row, now: MonotonicTime) -> Bool {
  @newest is some(set)
    and set.number > row.set
    and set.renews(row.readings(set.values.size), @stale_since, now)
}

// Whether a sensor's own reading in the row was stale by then, and the newest set has its backup's.
// This brings that set up to date, since a backup may have taken over since the last line was read.
fn Outbox.is_at_changeover(
  edit self,
  row: Row,
  stale_by: MonotonicTime,
  now: MonotonicTime,
) -> Bool {
  edit set = @newest else return false
  fall_back(edit set.values, @backups, now)
  any at, backup in @backups {
    backup is not none
      and row.cells[at].value is :known(_, _, none)
      and row.cells[at].value.as_of(stale_by) is :unavailable(_)
      and set.values[at].as_of(now) is :known(_, _, some(_))
  }
}

fn Outbox.is_done(self) -> Bool { @is_closed and @waiting is none }

// Returns once the display is closed and its last row is written, or when the task is canceled.
//
// A pipe takes hundreds of rows before a write has to wait, so `pace` is what keeps a display
// that's always slow from falling behind.
pub fn write_rows(pace: Duration) {
  // The ages are taken only as a row is handed over, so they include the wait for the row before.
  while changed.wait_for_item(() => Display.next()) is :ok(:row(row, now)) {
    io.write_stdout(row.line(now, Clock.now()))
    if pace > 0s { _ = changed.wait_until(pace, () => Display.is_done()) }
  }
}

// A sensor's own reading in the row was stale by then, it has no good one now, and its backup has.
spec fn Outbox.has_taken_over(self, row: Row, stale_by: MonotonicTime, now: MonotonicTime) -> Bool {
  @newest is some(set) and any at, choice in @backups {
    choice is some(backup)
      and row.cells.get(at)?.value is some(:known(_, dating, none))
      and dating.expiry is some(expiry)
      and expiry.time <= stale_by
      and expiry.time <= now
      and match set.values.get(at)?.as_of(now) {
        some(:known(_, _, from)) => from is not none
        _ => set.values.get(backup.sensor)?.as_of(now) is some(:known(_, _, _))
      }
  }
}
