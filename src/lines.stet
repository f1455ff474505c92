// Splits a stream into lines as its chunks arrive. A line counts only once its newline has come,
// since "heading=18" may be the start of "heading=181".
import streams { LineReader }

// Without a limit, one helper that never ends its line could use up everyone's memory.
const max_line_bytes = 1 << 20

const byte_order_mark: [u8] = [0xEF, 0xBB, 0xBF]

pub type Line = whole(List<u8>) | too_long

// Returns none once the chunk is used up.
fn next_line(edit reader: LineReader, edit chunk: List<u8>) -> Line? {
  has_line = reader.next_from_buffer(edit chunk, false) catch streams.LineTooLong(_) {
    return :too_long
  }

  if has_line { :whole(reader.line()) } else { none }
}

// Splits a helper's output.
pub unique type AnswerSplitter { reader: LineReader }

pub fn AnswerSplitter.new() -> AnswerSplitter {
  AnswerSplitter { reader: LineReader.new_fail_fast(max_line_bytes) }
}

// Returns the lines that this chunk completes. Reports a line that's too long without waiting for
// its end, and reads no further.
pub fn AnswerSplitter.split(edit self, take chunk: List<u8>) -> List<Line> {
  var lines = List<Line>()
  while lines.last() is not some(:too_long) and next_line(edit @reader, edit chunk) is some(line) {
    lines.push(line)
  }

  lines
}

// Splits the readings, and gives each line its date: the time at which the first byte of its first
// word was read. Ignores a byte-order mark at the very start.
pub unique type ReadingSplitter {
  reader: LineReader,
  // The stream's first bytes, for as long as they may be the start of a byte-order mark.
  opening: List<u8>?,
  // The date of the unfinished line, once its first word has begun.
  date: MonotonicTime? = none,
}

pub fn ReadingSplitter.new() -> ReadingSplitter {
  ReadingSplitter { reader: LineReader.new(max_line_bytes), opening: List<u8>() }
}

// Returns the lines that this chunk completes, with their dates. Reports a line that's too long
// once it ends, and goes on to the next.
pub fn ReadingSplitter.split(
  edit self,
  take chunk: List<u8>,
  read_at: MonotonicTime,
) -> List<(Line, MonotonicTime)> {
  if @opening.take() is some(earlier) {
    chunk = earlier + chunk
    if chunk.starts_with(byte_order_mark) {
      chunk.remove_range(0, byte_order_mark.size)
      @date = none
    } else if byte_order_mark.starts_with(chunk) {
      // Part of a mark counts as a word, until the rest of it comes.
      @date_unfinished_line(chunk, read_at)
      @opening = chunk
      return []
    }
  }

  first_date = @date else read_at
  @date_unfinished_line(chunk, read_at)

  var lines = List<(Line, MonotonicTime)>()
  while next_line(edit @reader, edit chunk) is some(line) {
    lines.push((line, if lines.is_empty() { first_date } else { read_at }))
  }

  lines
}

fn ReadingSplitter.date_unfinished_line(edit self, chunk: [u8], read_at: MonotonicTime) {
  (before, after) = chunk.cut_last('\n')
  if after is not none { @date = none }
  if @date is none and not (after else before).trim().is_empty() { @date = read_at }
}

// Whether the stream stops partway through a line.
pub fn ReadingSplitter.is_cut_off(take self) -> Bool {
  var opening = @opening.take() else []
  @reader.next_from_buffer(edit opening, true) catch streams.LineTooLong(_) { true }
}
