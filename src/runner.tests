import exec { FakeExec, FakeStreams, Script, Scripts }
import sim
import ./examples { calculation, draft }

with Exec, Scripts = FakeExec.new(), Net = FakeStreams.new()
with Feed = Inbox.new(), Display = Outbox.new([]), Logbook = Backlog.new()

type Message = helpers_own | failure | damaged_line | damaged_line_during_a_start | cut_off_line

test "whichever message finds that the log has stalled, that wait is added to a timeout once" {
  sim.set_max_delay(0ms)
  Exec.register("/bin/sh", Script { steps: [:sleep(10ms), :stderr("word\n"), :read_to_end] })
  plan = Plan.new(draft("a b", [calculation("x", "a", "x"), calculation("y", "b", "y")]))
  var runner = Runner {
    coordinator: Coordinator.new(plan),
    processes: Processes.new(),
    splitter: ReadingSplitter.new(),
  }

  asked_at = Clock.monotonic()
  runner.coordinator.record("a=1", asked_at)
  _ = runner.coordinator.advance(asked_at)
  runner.take_actions()

  // The backlog is full, and nothing writes it.
  Logbook.relay(List.filled(1 << 20, u8('x')))
  match each(Message.all) {
    :helpers_own => runner.wait_until(none)
    :failure => {
      _ = tasks.sleep(100ms)  // So y's restart isn't due before x's answer.
      runner.coordinator.give_up_on(1, :hung, Clock.monotonic())
      runner.take_actions()
    }
    :damaged_line => {
      Feed.add(:chunk("junk\n".bytes, asked_at))
      runner.wait_until(none)
    }
    :damaged_line_during_a_start => {
      Feed.add(:chunk("junk\n".bytes, asked_at))
      runner.start(1)
    }
    :cut_off_line => {
      Feed.add(:chunk("a=".bytes, asked_at))
      Feed.add(:ended)
      runner.wait_until(none)
    }
  }

  expect runner.coordinator.next_deadline(Clock.monotonic()) == asked_at + 1s + 50ms
  runner.wait_until(asked_at + 500ms)
  expect runner.coordinator.next_deadline(Clock.monotonic()) == asked_at + 1s + 50ms
}
