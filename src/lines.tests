test "a line may span chunks, and end in LF or CR LF" {
  var splitter = Splitter.new()
  expect splitter.split("a=1\r\nb=".bytes) == [:whole("a=1".bytes)]
  expect splitter.split("2\n\nc".bytes) == [:whole("b=2".bytes), :whole([])]
  expect splitter.is_cut_off()
}

test "a line that's too long is reported once, and the next is read" {
  var splitter = Splitter.new(), lines = List<Line>()
  for _ in 0..40 { lines += splitter.split(List.filled(1 << 16, u8('x'))) }
  lines += splitter.split("\nok\n".bytes)
  expect lines == [:too_long, :whole("ok".bytes)] and not splitter.is_cut_off()
}

test "a splitter that fails fast doesn't wait for a long line to end" {
  var splitter = Splitter.new_fail_fast()
  expect splitter.split(List.filled(2 << 20, u8('x'))) == [:too_long]
}
