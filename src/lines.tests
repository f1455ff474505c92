import ./examples { at }

// The lines that this chunk completes. scenes/input.tests checks their dates.
fn ReadingSplitter.lines(edit self, chunk: [u8]) -> List<Line> {
  @split(chunk, at(0s)).map(((line, _)) => line)
}

test "a line of readings may span chunks, and end in LF or CR LF" {
  var splitter = ReadingSplitter.new()
  expect splitter.lines("a=1\r\nb=") == [:whole("a=1".bytes)]
  expect splitter.lines("2\n\nc") == [:whole("b=2".bytes), :whole([])]
  expect splitter.is_cut_off()
}

test "a line of readings that's too long is reported once, and the next is read" {
  var splitter = ReadingSplitter.new(), lines = List<Line>()
  for _ in 0..40 { lines += splitter.lines(List.filled(1 << 16, u8('x'))) }
  lines += splitter.lines("\nok\n")
  expect lines == [:too_long, :whole("ok".bytes)] and not splitter.is_cut_off()
}

test "a helper's line that's too long is reported without waiting for its end" {
  var splitter = AnswerSplitter.new()
  expect splitter.split(List.filled(2 << 20, u8('x'))) == [:too_long]
}

// With so few bytes, marks and parts of them turn up everywhere.
table Piece  | bytes: [u8] {
  mark       | [0xEF, 0xBB, 0xBF]
  two_thirds | [0xEF, 0xBB]
  one_third  | [0xEF]
  letter     | ['a']
  newline    | ['\n']
}

test "only one whole byte-order mark is ignored, at the very start, however it arrives" (
  pieces: List<Piece>,
) {
  stream = pieces.flat_map(piece => copy piece.bytes)
  rest = if pieces.first() == Piece.mark { stream[3..] } else { stream[..] }

  var readings = ReadingSplitter.new(), lines = List<Line>()
  for chunk in stream.chunks(each(1, 2, 3, 4, 1000)) { lines += readings.lines(chunk) }

  // A helper's splitter knows nothing of marks.
  var answers = AnswerSplitter.new()
  expect lines == answers.split(rest)
  expect readings.is_cut_off() == (not rest.is_empty() and not rest.ends_with("\n"))
}
