// Writes rows to standard output from a thread of its own, so that a slow display or disk holds up
// neither the readings nor the helpers. Only the newest row waits its turn.
//
// A row that has gone stale by its turn may be left out, if a better one is on its way.
// `Outbox.reason_to_leave_out` decides that.
import io
import tasks
import ./backups { Backup, are_one_deep }
import ./readings { ReadingSet }
import ./rows { Row }

pub locked port Display = Outbox { show, note_newest, close, next, is_done }

pub type Outbox {
  backups: List<Backup?>,
  waiting: Waiting? = none,
  newest: ReadingSet? = none,
  left_out: Streak = :zero,
  is_closed: Bool = false,
}
  claim are_one_deep(@backups)
  claim every method except [next, next_at, leave_out] { @left_out == old @left_out }

data Waiting {
  row: Row,
  made_at: MonotonicTime,
  was_overtaken_when_made: Bool,
  // It has had its turn, and is kept only in case it turns out to be the last row of all.
  is_left_out: Bool = false,
}

type Reason =
  // A sensor's own reading in the row is stale, and its backup has taken over.
  | overtaken
  // A reading went stale while the row waited for its turn, and a newer set has a fresh one.
  | renewed

// The rows that have been left out since one was last written.
type Streak = zero | one(Reason, left_out_at: MonotonicTime) | two

type Delivery = row(Row, now: MonotonicTime) | closed

const changed = tasks.Notify.new()

pub fn Outbox.new(backups: [Backup?]) -> Outbox {
  proved require are_one_deep(backups)

  Outbox { backups }
}

fn Outbox.show(edit self, take row: Row, now: MonotonicTime) {
  claim @waiting is some(waiting) and waiting.row == row and not waiting.is_left_out

  was_overtaken_when_made = @is_overtaken(row, now, now)
  @waiting = Waiting { row, made_at: now, was_overtaken_when_made }
  changed.wake_all()
}

fn Outbox.note_newest(edit self, take set: ReadingSet?) { @newest = set }

fn Outbox.close(edit self) {
  @is_closed = true
  changed.wake_all()
}

// The clock is read under the lock, so that it's never behind the row's own dates.
fn Outbox.next(edit self) -> Delivery? { @next_at(Clock.monotonic()) }

// Gives the waiting row its turn.
fn Outbox.next_at(edit self, now: MonotonicTime) -> Delivery? {
  // A row is handed over once, and the last of all always is, before the news that it was the last.
  claim if old @waiting is some(waiting) {
    (result == :row(waiting.row, now) and @waiting is none)
      or (result is none and @waiting?.row == waiting.row and not @is_closed)
  } else {
    @waiting is none and (result == :closed or (result is none and not @is_closed))
  }

  // Any other is left out just if there's a reason to, and then it's counted once.
  claim if old @waiting is some(waiting) and not waiting.is_left_out and not @is_closed {
    if (old self).reason_to_leave_out(waiting, now) is some(reason) {
      result is none
        and @waiting?.is_left_out == true
        and @left_out == if old @left_out is :zero { :one(reason, now) } else { :two }
    } else {
      result is not none and @left_out is :zero
    }
  } else {
    @left_out == old @left_out and (result is none or @is_closed)
  }

  waiting = @waiting else return if @is_closed { :closed } else { none }
  if not @is_closed {
    if waiting.is_left_out { return none }
    if @reason_to_leave_out(waiting, now) is some(reason) {
      @leave_out(reason, now)
      return none
    }

    @left_out = :zero
  }

  :row((try @waiting.take()).row, now)
}

fn Outbox.leave_out(edit self, reason: Reason, now: MonotonicTime) {
  if edit @waiting is some(waiting) { waiting.is_left_out = true }
  @left_out = if @left_out is :zero { :one(reason, now) } else { :two }
}

// A row is left out so that the display doesn't go blank while the better one is held up, as by a
// helper that has yet to time out. But rows have to keep coming, so each one that's left out makes
// it harder to leave out the next.
fn Outbox.reason_to_leave_out(self, waiting: Waiting, now: MonotonicTime) -> Reason? {
  // The newest set's row is left out only if a backup has taken over.
  claim if result is not none {
    @newest is some(set)
      and (set.number > waiting.row.set or @has_taken_over(waiting.row, now, now))
  }

  // A row is left out whenever a backup has taken over from one of its sensors, with two
  // exceptions. If the row before was left out for a backup too, this one's reading must have been
  // stale by then. And no third row in succession is left out.
  claim match @left_out {
    :zero => if @has_taken_over(waiting.row, now, now) { result == :overtaken }
    :one(:renewed, _) => (result is not none) == @has_taken_over(waiting.row, now, now)
    :one(:overtaken, then) => (result is not none) == @has_taken_over(waiting.row, then, now)
    :two => result is none
  }

  match @left_out {
    :zero | :one(:renewed, _) if @is_overtaken(waiting.row, now, now) => :overtaken
    :one(:overtaken, then) if @is_overtaken(waiting.row, min(then, now), now) => :overtaken
    :zero if @is_renewed(waiting, now) => :renewed
    else => none
  }
}

// Whether a sensor's own reading in the row was stale at `stale_by`, and its backup stands in now.
// The backup may have taken over before the newest set was frozen, or since.
fn Outbox.is_overtaken(self, row: Row, stale_by: MonotonicTime, now: MonotonicTime) -> Bool {
  set = @newest else return false
  any at, choice in @backups {
    choice is some(backup)
      and row.cells[at].value is :known(_, _, none)
      and row.cells[at].value.as_of(stale_by) is :unavailable(_)
      and (set.values[at].as_of(now) is :known(_, _, some(_))
        or backup.stand_in(at, set.values, now) is not none)
  }
}

// Whether a newer set has a fresh reading in place of one that went stale while the row waited.
fn Outbox.is_renewed(self, waiting: Waiting, now: MonotonicTime) -> Bool {
  set = @newest else return false
  row = waiting.row

  // Once a row is overtaken, the backup's row is on its way, even if the sensor then comes back. So
  // for such a row, what went stale during its wait for the helpers counts too.
  since = if waiting.was_overtaken_when_made { row.date } else { waiting.made_at }
  set.number > row.set and set.renews(row.readings(set.values.size), since, now)
}

fn Outbox.is_done(self) -> Bool { @is_closed and @waiting is none }

// Returns once the display is closed and its last row is written, or when the task is canceled.
//
// A pipe takes hundreds of rows before a write has to wait, so `pace` is what keeps a display
// that's always slow from falling behind.
pub fn write_rows(pace: Duration) {
  // The ages are taken only as a row is handed over, so they include the wait for the row before.
  while changed.wait_for_item(() => Display.next()) is :ok(:row(row, now)) {
    io.write_stdout(row.line(now, Clock.now()))
    if pace > 0s { _ = changed.wait_until(pace, () => Display.is_done()) }
  }
}

// A sensor's own reading in the row was stale by then, it has no good one now, and its backup has.
spec fn Outbox.has_taken_over(self, row: Row, stale_by: MonotonicTime, now: MonotonicTime) -> Bool {
  @newest is some(set) and any at, choice in @backups {
    choice is some(backup)
      and row.cells.get(at)?.value is some(:known(_, dating, none))
      and dating.expiry is some(expiry)
      and expiry.time <= stale_by
      and expiry.time <= now
      and match set.values.get(at)?.as_of(now) {
        some(:known(_, _, from)) => from is not none
        _ => set.values.get(backup.sensor)?.as_of(now) is some(:known(_, _, _))
      }
  }
}
