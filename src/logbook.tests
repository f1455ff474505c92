import sim

test "a backlog stops growing, and says how many messages it lost" {
  var backlog = Backlog.new()
  for _ in 0..70_000 { backlog.note("one") }  // Each takes 16 bytes, so 65,536 fit.
  backlog.close()
  kept = "samemoment: one\n".repeat(65_536)
  expect backlog.next()
    == :lines((kept + "samemoment: the log fell behind, and lost 4464 of its messages\n").bytes)
  expect backlog.next() == :closed
}

test "a helper's bytes share that backlog unchanged, and its lost lines are counted" {
  var backlog = Backlog.new()
  unfinished = List.filled(1 << 20, u8(0xff))
  backlog.note("one")
  backlog.relay(unfinished)
  backlog.relay("two\nthree\n")
  backlog.relay("four")
  backlog.note("five")
  notice = "\nsamemoment: the log fell behind, and lost 4 of its messages\n"
  expect backlog.next() == :lines(concat(["samemoment: one\n", unfinished, notice]))
  backlog.relay("six")
  expect backlog.next() == :lines("six".bytes)
}

test "a full backlog is waited for until the log first stalls" with Logbook = Backlog.new() {
  sim.set_max_delay(0ms)
  burst = List.filled(1 << 20, u8('x'))
  began_at = Clock.monotonic()
  _ = tasks.all(
    () => relay(burst),
    () => {
      _ = tasks.sleep(10ms)
      _ = Logbook.next()
    },
  )

  expect Logbook.take_time_lost() == 0s and Clock.monotonic() - began_at == 10ms
  relay(burst)
  expect Logbook.take_time_lost() == 50ms
  note("one")
  expect Logbook.take_time_lost() == 0s
  _ = Logbook.next()
  relay(burst)
  expect Logbook.take_time_lost() == 0s and Clock.monotonic() - began_at == 60ms
}
