// Lines of readings that are damaged, too long or in pieces.
import server/scenarios { run_command }
import ../main { on_board }
import ./plans { plan_of, sensor }
import ./stage { Row, keep_exact_time, play_pieces, summaries }
import ./yacht

with scenarios

test "damaged and unfinished lines are skipped, and logged" {
  on_board(yacht.plan(), () => {
    yacht.script_helpers()
    result = run_command("plan", input: "heading=90 wind=10\nheading=1 oops\nheading=18")
    expect result.exit_code == 0 and summaries(result.stdout) == ["1: 90, 10, 100, 7.5, 0.2"]
    expect result.stderr.lines() == [
      "samemoment: skipped line 2 of the readings: it isn't NAME=VALUE pairs",
      "samemoment: skipped line 3 of the readings: it has no newline",
    ]
  })
}

test "a byte-order mark at the start doesn't lose the first reading" {
  on_board(plan_of([sensor("a"), sensor("b")]), () => {
    expect summaries(run_command("plan", input: "\u{FEFF}a=1 b=2\n").stdout) == ["1: 1, 2"]
  })
}

test "a line of readings that's too long is skipped whole, and logged" {
  on_board(yacht.plan(), () => {
    yacht.script_helpers()
    result =
      run_command("plan", input: "heading=1{" ".repeat(1 << 20)}wind=2\nheading=90 wind=10\n")
    expect result.exit_code == 0 and summaries(result.stdout) == ["1: 90, 10, 100, 7.5, 0.2"]
    expect result.stderr == "samemoment: skipped line 1 of the readings: it's too long\n"
  })
}

test "a line that's held up halfway is dated by its first word" {
  (start, rest_ms, rest, row) = each(
    ("a=1 ", 3000, "b=2\n", "3000 ms, set 1: a: the reading is too old, 2@3000"),
    ("a=1 ", 200, "b=2\nb=3\n", "200 ms, set 2: 1@200, 3@0"),
    ("\u{FEFF} ", 3000, "a=1 b=2\n", "3000 ms, set 1: 1@0, 2@0"),
  )

  on_board(plan_of([sensor("a", stale_after_ms: 500), sensor("b")]), () => {
    keep_exact_time()
    rows = play_pieces([(0, start.bytes), (rest_ms, rest.bytes)], rest_ms + 1)
    expect rows.map(Row.in_full) == [row]
  })
}

test "the age of a row runs from the first word of a line that's held up halfway" {
  on_board(plan_of([sensor("a"), sensor("b")]), () => {
    keep_exact_time()
    rows = play_pieces([(0, "a=1 ".bytes), (3000, "b=2\n".bytes)], 3001)
    expect rows.map(row => row.age_ms) == [3000]
  })
}

// Part of a byte-order mark is the start of a word.
table Opening | bytes: [u8]                 | is_a_word: Bool {
  plain       | []                          | false
  mark        | [0xEF, 0xBB, 0xBF]          | false
  two_thirds  | [0xEF, 0xBB, '=', '0', ' '] | true
}

table Filler   | text: Str {
  space        | " "
  tab          | "\t"
  blank_line   | "\r\n"
  damaged_line | "junk\n"
  other_sensor | "z=1\n"
}

type Fillers = List<List<Filler>> where 1 <= it.size <= 8
type PieceSizes = List<PieceSize> where not it.is_empty()
type PieceSize = Int where 1 <= it <= 20

test "however the input is cut up, each line is dated by the first byte of its first word" (
  opening: Opening,
  before_lines: Fillers,
  sizes: PieceSizes,
) {
  var stream: List<u8> = copy opening.bytes, starts = List<Int>()
  for n, fillers in before_lines {
    for filler in fillers { stream.extend(filler.text) }
    starts.push(if opening.is_a_word and not stream.has('\n') { 0 } else { stream.size })
    stream.extend("z=0 s{n}=1 \r\n")
  }

  var pieces = List<(Int, List<u8>)>(), sent_ms = List<Int>()
  while sent_ms.size < stream.size {
    ms = pieces.size
    piece = stream[sent_ms.size..].first_items(sizes[ms % sizes.size])
    pieces.push((ms, piece))
    sent_ms.grow_by(piece.size, ms)
  }

  on_board(plan_of(List.filled_by(starts.size, n => sensor("s{n}"))), () => {
    keep_exact_time()
    last_ms = pieces.size - 1
    values = starts.map(start => "1@{last_ms - sent_ms[start]}").join(", ")
    expect play_pieces(pieces, last_ms + 1).last()?.in_full()
      == "{last_ms} ms, set {starts.size}: {values}"
  })
}
