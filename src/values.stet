// Numbers, and the reasons that a value may not have one.

// A finite 64-bit float, in its shortest spelling. So 45 and 045.0 are equal, as are 0 and -0, and
// the text is always a JSON number.
pub type Number { pub readonly text: Text }

pub fn Number.parse(word: [u8]) -> Number? {
  float = try (try word.utf8()).to_float()
  Number { text: "{float + 0.0}" }  // Adding 0 turns -0 into 0.
}

// `read_at` is when the oldest reading that the number comes from arrived.
pub type Value = known(number: Number, read_at: MonotonicTime) | unavailable(Cause)

// The sensor or helper where the trouble began, and what's wrong with it.
pub data Cause { origin: Text, problem: Problem }

pub type Problem =
  // A sensor's problems.
  | no_reading
  | not_a_number
  | stale
  // A helper's answer is no use.
  | refused(Text)
  | bad_answer(expected_count: Int)
  // A helper didn't answer.
  | late
  | hung
  | out_of_step
  | ended(how: Text)

pub Problem is Shown {
  fn text(self) -> Text {
    match self {
      :no_reading => "no reading yet"
      :not_a_number => "the reading isn't a number"
      :stale => "the reading is too old"
      :refused(reason) => if reason.is_empty() { "gave no answer" } else { reason }
      :bad_answer(count) => "didn't answer with {count.with_noun("number", "numbers")}"
      :late => "didn't answer in time"
      :hung => "hung"
      :out_of_step => "printed a line that wasn't asked for"
      :ended(how) => how
    }
  }
}

pub Cause is Shown {
  fn text(self) -> Text { "{@origin}: {@problem}" }
}
