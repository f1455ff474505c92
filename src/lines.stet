// Splits a stream into lines as its chunks arrive.
import streams { LineReader }

// Without a limit, one helper that never ends its line could use up everyone's memory.
const max_line_bytes = 1 << 20

const byte_order_mark: [u8] = [0xEF, 0xBB, 0xBF]

pub type Line = whole(List<u8>) | too_long

pub unique type Splitter {
  reader: LineReader,
  fails_fast: Bool = false,
  // The stream's first bytes, for as long as they may be the start of a byte-order mark.
  opening: List<u8>? = none,
  // When the first word of the unfinished line began, if it has.
  began_at: MonotonicTime? = none,
}

// Reports a line that's too long once it ends, and goes on to the next. Ignores a byte-order mark
// at the very start.
pub fn Splitter.new() -> Splitter {
  Splitter { reader: LineReader.new(max_line_bytes), opening: List<u8>() }
}

// Reports a line that's too long without waiting for its end, and reads no further.
pub fn Splitter.new_fail_fast() -> Splitter {
  Splitter { reader: LineReader.new_fail_fast(max_line_bytes), fails_fast: true }
}

// Returns the lines that this chunk completes. A line counts only once its newline has come, since
// "heading=18" may be the start of "heading=181".
pub fn Splitter.split(edit self, take chunk: List<u8>) -> List<Line> {
  if @opening.take() is some(earlier) {
    chunk = earlier + chunk
    if chunk.starts_with(byte_order_mark) {
      chunk.remove_range(0, byte_order_mark.size)
    } else if byte_order_mark.starts_with(chunk) {
      @opening = chunk
      return []
    }
  }

  var lines = List<Line>()
  loop {
    has_line = @reader.next_from_buffer(edit chunk, false) catch streams.LineTooLong(_) {
      lines.push(:too_long)
      if @fails_fast { return lines }
      continue
    }

    if not has_line { return lines }
    lines.push(:whole(@reader.line()))
  }
}

// Like `split`, but gives each line the time that the first byte of its first word was read.
pub fn Splitter.split_with_dates(
  edit self,
  take chunk: List<u8>,
  read_at: MonotonicTime,
) -> List<(Line, MonotonicTime)> {
  // Part of a byte-order mark counts as a word, until the rest of it comes.
  var text = chunk[..]
  if @opening is some(earlier)
      and chunk.strip_prefix(byte_order_mark[earlier.size..]) is some(rest) {
    text = rest
    @began_at = none
  }

  first_at = @began_at else read_at
  (before, after) = text.cut_last('\n')
  if after is not none { @began_at = none }
  if @began_at is none and not (after else before).trim().is_empty() { @began_at = read_at }

  var dated = List<(Line, MonotonicTime)>()
  for line in take @split(chunk) {
    dated.push((line, if dated.is_empty() { first_at } else { read_at }))
  }

  dated
}

// Whether the stream stops partway through a line.
pub fn Splitter.is_cut_off(take self) -> Bool {
  var held_back = @opening.take() else []
  @reader.next_from_buffer(edit held_back, true) catch streams.LineTooLong(_) { true }
}
