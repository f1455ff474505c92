// Splits a stream into lines as its chunks arrive.
import streams { LineReader }

// Without a limit, one helper that never ends its line could use up everyone's memory.
const max_line_bytes = 1 << 20

const byte_order_mark: [u8] = [0xEF, 0xBB, 0xBF]

pub type Line = whole(List<u8>) | too_long

pub unique type Splitter {
  reader: LineReader,
  fails_fast: Bool = false,
  // The stream's first bytes, for as long as they may be the start of a byte-order mark.
  opening: List<u8>? = none,
}

// Reports a line that's too long once it ends, and goes on to the next. Ignores a byte-order mark
// at the very start.
pub fn Splitter.new() -> Splitter {
  Splitter { reader: LineReader.new(max_line_bytes), opening: List<u8>() }
}

// Reports a line that's too long without waiting for its end, and reads no further.
pub fn Splitter.new_fail_fast() -> Splitter {
  Splitter { reader: LineReader.new_fail_fast(max_line_bytes), fails_fast: true }
}

// Returns the lines that this chunk completes. A line counts only once its newline has come, since
// "heading=18" may be the start of "heading=181".
pub fn Splitter.split(edit self, take chunk: List<u8>) -> List<Line> {
  if @opening.take() is some(earlier) {
    chunk = earlier + chunk
    if chunk.starts_with(byte_order_mark) {
      chunk.remove_range(0, byte_order_mark.size)
    } else if byte_order_mark.starts_with(chunk) {
      @opening = chunk
      return []
    }
  }

  var lines = List<Line>()
  loop {
    has_line = @reader.next_from_buffer(edit chunk, false) catch streams.LineTooLong(_) {
      lines.push(:too_long)
      if @fails_fast { return lines }
      continue
    }

    if not has_line { return lines }
    lines.push(:whole(@reader.line()))
  }
}

// Whether the stream stops partway through a line.
pub fn Splitter.is_cut_off(take self) -> Bool {
  var held_back = @opening.take() else []
  @reader.next_from_buffer(edit held_back, true) catch streams.LineTooLong(_) { true }
}
