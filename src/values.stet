// Numbers, and the reasons that a value may not have one.

// A finite 64-bit float, in its shortest spelling. So 45 and 045.0 are equal, as are 0 and -0, and
// the text is always a JSON number.
pub type Number { pub readonly text: Text }

pub fn Number.parse(word: [u8]) -> Number? { Number.of(try (try word.utf8()).to_float()) }

pub fn Number.of(float: F64) -> Number {
  require float.is_finite()

  Number { text: "{float + 0.0}" }  // Adding 0 turns -0 into 0.
}

pub fn Number.float(self) -> F64 { @text.to_float() else panic("it's a float's spelling") }

// `backup` names the sensor that a reading came from, if it stands in for another's. What's worked
// out from such a reading has none.
pub type Value = known(number: Number, dating: Dating, backup: Text?) | unavailable(Cause)

// The date of the oldest reading behind a number, and when the first of them goes stale.
pub data Dating { date: MonotonicTime, expiry: Expiry? = none }
pub data Expiry { time: MonotonicTime, origin: Text }

// Takes account of one more input.
pub fn Dating.include(edit self, input: Dating) {
  @date = min(@date, input.date)
  expiry = input.expiry else return
  if @expiry is some(earliest) and earliest.time <= expiry.time { return }
  @expiry = expiry
}

// It's no newer than the other, and goes stale no later.
pub spec fn Dating.is_no_fresher_than(self, other: Dating) -> Bool {
  @date <= other.date
    and if other.expiry is some(limit) { @expiry is some(own) and own.time <= limit.time }
}

// The value as it may be shown at `now`.
pub fn Value.as_of(self, now: MonotonicTime) -> Value {
  claim if self is :known(_, dating, _) and dating.expiry is some(expiry) and expiry.time <= now {
    result is :unavailable(cause) and cause.origin == expiry.origin and cause.problem == :stale
  } else {
    result == self
  }

  if self is :known(_, dating, _) and dating.expiry is some(expiry) and now >= expiry.time {
    return :unavailable(Cause { origin: expiry.origin, problem: :stale })
  }

  self
}

// The sensor, group or helper where the trouble began, and what's wrong with it.
pub data Cause { origin: Text, problem: Problem }

// A row repeats a reason in every value that it explains, so a long one has to be cut short.
const max_reason_chars = 200
pub type Reason = Text where it.char_count() <= max_reason_chars + "...".size

pub fn shortened(text: Str) -> Reason {
  if text.char_count() <= max_reason_chars {
    text
  } else {
    "{text.first_chars(max_reason_chars)}..."
  }
}

pub type Problem =
  // The problems of a sensor, or of a reading that a group needs.
  | no_reading
  | no_earlier_reading
  | not_a_number
  | stale
  // A helper's answer is no use.
  | refused(Reason)
  | bad_answer(expected_count: Int)
  // A helper didn't answer.
  | late
  | hung
  | out_of_step
  | ended(how: Reason)

pub Problem is Shown {
  fn text(self) -> Text {
    match self {
      :no_reading => "no reading yet"
      :no_earlier_reading => "no reading yet from before its instant"
      :not_a_number => "the reading isn't a number"
      :stale => "the reading is too old"
      :refused(reason) => if reason.is_empty() { "gave no answer" } else { reason }
      :bad_answer(count) => "didn't answer with {count.with_noun("number", "numbers")}"
      :late => "didn't answer in time"
      :hung => "hung"
      :out_of_step => "printed a line that wasn't asked for"
      :ended(how) => how
    }
  }
}

pub Cause is Shown {
  fn text(self) -> Text { "{@origin}: {@problem}" }
}
