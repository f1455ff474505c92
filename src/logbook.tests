test "a backlog stops growing, and says how many messages it lost" {
  var backlog = Backlog.new()
  for _ in 0..70_000 { backlog.note("one") }  // Each takes 16 bytes, so 65,536 fit.
  backlog.close()
  kept = "samemoment: one\n".repeat(65_536)
  expect backlog.next()
    == :lines(kept + "samemoment: the log fell behind, and lost 4464 of its messages\n")
  expect backlog.next() == :closed
}
