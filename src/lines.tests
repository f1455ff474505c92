test "a line may span chunks, and end in LF or CR LF" {
  var splitter = Splitter.new()
  expect splitter.split("a=1\r\nb=".bytes) == [:whole("a=1".bytes)]
  expect splitter.split("2\n\nc".bytes) == [:whole("b=2".bytes), :whole([])]
  expect splitter.is_cut_off()
}

test "a line that's too long is reported once, and the next is read" {
  var splitter = Splitter.new(), lines = List<Line>()
  for _ in 0..40 { lines += splitter.split(List.filled(1 << 16, u8('x'))) }
  lines += splitter.split("\nok\n".bytes)
  expect lines == [:too_long, :whole("ok".bytes)] and not splitter.is_cut_off()
}

test "a splitter that fails fast doesn't wait for a long line to end" {
  var splitter = Splitter.new_fail_fast()
  expect splitter.split(List.filled(2 << 20, u8('x'))) == [:too_long]
}

// The stream's lines, and whether it's cut off.
fn split_in_chunks(take splitter: Splitter, stream: [u8], chunk_size: Int) -> (List<Line>, Bool) {
  var lines = List<Line>()
  for chunk in stream.chunks(chunk_size) { lines += splitter.split(chunk) }
  (lines, splitter.is_cut_off())
}

// With so few bytes, marks and parts of them turn up everywhere.
table Piece  | bytes: [u8] {
  mark       | [0xEF, 0xBB, 0xBF]
  two_thirds | [0xEF, 0xBB]
  one_third  | [0xEF]
  letter     | ['a']
  newline    | ['\n']
}

test "only one whole byte-order mark is ignored, at the very start, however it arrives" (
  pieces: List<Piece>,
) {
  stream = pieces.flat_map(piece => copy piece.bytes)
  rest = if pieces.first() == Piece.mark { stream[3..] } else { stream[..] }

  // A splitter that fails fast knows nothing of marks.
  expect split_in_chunks(Splitter.new(), stream, each(1, 2, 3, 4, 1000))
    == split_in_chunks(Splitter.new_fail_fast(), rest, 1000)
}
