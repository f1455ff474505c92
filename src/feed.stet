// Reads standard input on a thread of its own, and notes when each piece came. So the readings get
// their true dates while the event loop is busy, as it is when it restarts many helpers.
import tasks

pub locked port Feed = Inbox { add, has_room, has_arrivals, take_arrivals }

pub type Inbox { arrivals: List<Arrival> = [], byte_count: Int = 0 }
pub type Arrival = chunk(List<u8>, read_at: MonotonicTime) | ended | failed(reason: Text)

// Once this much is waiting, a flood stays in its pipe.
const chunk_bytes = 1 << 16
const arrived = tasks.Notify.new()
const emptied = tasks.Notify.new()

pub fn Inbox.new() -> Inbox { Inbox {} }

fn Inbox.add(edit self, take arrival: Arrival) {
  if arrival is :chunk(bytes, _) { @byte_count += bytes.size }
  @arrivals.push(arrival)
  arrived.wake_all()
}

fn Inbox.has_room(self) -> Bool { @byte_count < chunk_bytes }

fn Inbox.has_arrivals(self) -> Bool { not @arrivals.is_empty() }

fn Inbox.take_arrivals(edit self) -> List<Arrival> {
  @byte_count = 0
  emptied.wake_all()
  replace(edit @arrivals, [])
}

// Canceling it loses nothing.
pub fn wait() { _ = arrived.wait_until(forever, () => Feed.has_arrivals()) }

// Returns once the input has ended or failed, or when the task is canceled.
pub fn read_input() {
  while emptied.wait_until(forever, () => Feed.has_room()) and not tasks.is_canceled() {
    match take Stdin.read(chunk_bytes) {
      :ok(bytes) => Feed.add(:chunk(bytes, Clock.monotonic()))
      :timed_out | :canceled => {}
      :closed => return Feed.add(:ended)
      :failed(reason) => return Feed.add(:failed("{reason}"))
      :malformed => return Feed.add(:failed("the read broke"))
    }
  }
}
