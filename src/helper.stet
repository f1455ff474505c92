// What the coordinator knows about one helper: what it was last asked, what it said, and whether
// rows should wait for it.
import ./plan { Calculation }
import ./protocol { Answer }
import ./values { Number, Problem }

// The delay keeps a helper that crashes at once from taking over the processor.
pub const restart_delay = 1s

pub data Question { ticket: Int, inputs: List<Number>, asked_at: MonotonicTime }

pub type State =
  | started
  | asked(Question)
  | answered(inputs: List<Number>, Answer)
  | down(until: MonotonicTime)

pub type Helper {
  pub readonly calculation: Calculation,
  pub readonly state: State = :started,
  // Set from a failure until the helper next answers in time. Meanwhile it's still asked, but rows
  // don't wait for it, so it doesn't hold up the others at every set.
  pub readonly trouble: Problem? = none,
  // Set if it has failed since the last row, or answered while in trouble. Either can hold a row
  // up: by its timeout, or by setting helpers to work when the row is nearly done.
  pub readonly setback: Problem? = none,
  // A set was skipped after that setback. So until the next row, the helper isn't asked and its
  // answers aren't used.
  pub readonly is_set_aside: Bool = false,
  pub readonly last_ticket: Int = 0,
  // Time since the last question that doesn't count against the helper.
  pub readonly extra_time: Duration = 0s,
  // The inputs of every question that the running process has been asked.
  history: ProofOnly<List<List<Number>>> = proof_only([]),
}
  // A process is never asked the same thing twice in a row.
  claim every at in 1..@history.size { @history[at - 1] != @history[at] }
  claim match @state {
    :started => @history.is_empty()
    :asked(question) => @history.last() == question.inputs
    :answered(inputs, _) => @history.last() == inputs
    :down(_) => @trouble is not none
  }
  claim if @state is :answered(_, :numbers(outputs)) { outputs.size == @calculation.outputs.size }
  // No ticket is used twice, even after a restart.
  claim if @state is :asked(question) { question.ticket == @last_ticket }
  claim every method { @last_ticket >= old @last_ticket }
  // Only an answer ends the trouble, so a restart alone doesn't make rows wait again.
  claim every method except [hear] {
    if old @trouble is not none { @trouble is not none }
  }
  // No failure or recovery goes unrecorded, and none is forgotten before a row is made.
  claim every method except [forget_setback] {
    if old @setback is not none or (@trouble is none) != (old @trouble is none) {
      @setback is not none
    }
  }
  // A setback is only ever a trouble that the helper had.
  claim every method except [forget_setback] {
    @setback == old @setback or @setback == @trouble or @setback == old @trouble
  }
  claim if @is_set_aside { @setback is not none }

pub fn Helper.new(calculation: Calculation) -> Helper { Helper { calculation } }

// Returns the question to send, or none if the helper is busy, down or set aside, or has already
// answered it.
pub fn Helper.ask(edit self, inputs: [Number], now: MonotonicTime) -> Question? {
  claim if result is some(question) {
    question.inputs == inputs
      and question.ticket > old @last_ticket
      and question.asked_at == now
      and @extra_time == 0s
      and @state == :asked(question)
      and @history == old @history + [inputs]
  } else {
    identical(self, old self)
  }

  // A helper that's free is asked whenever the inputs are new to it.
  claim (result is not none)
    == (not @is_set_aside
      and (old @state is :started or (old @state is :answered(previous, _) and previous != inputs)))

  if @is_set_aside { return none }
  match @state {
    :started => {}
    :answered(previous, _) => if previous == inputs { return none }
    :asked(_) | :down(_) => return none
  }

  @last_ticket += 1
  question = Question { ticket: @last_ticket, inputs, asked_at: now }
  @state = :asked(question)
  @extra_time = 0s
  @history = proof_only(@history + [question.inputs])
  question
}

// Takes in a line of the helper's output. Returns false if it doesn't answer the open question.
pub fn Helper.hear(edit self, line: [u8], now: MonotonicTime) -> Bool {
  // An answer is only ever kept beside the inputs that it was worked out from.
  claim if result {
    old @state is :asked(question)
      and @state is :answered(inputs, answer)
      and inputs == question.inputs
      and protocol.parse_answer(line, question.ticket, @calculation.outputs.size) == answer
  } else {
    identical(self, old self)
  }

  // Every line with the open question's ticket is taken, and a prompt one ends the trouble.
  claim result
    == (old @state is :asked(question)
      and line.word_list().first() is some(first)
      and first == signed_decimal(question.ticket))
  claim if result { (@trouble is none) == not (old self).is_overdue(now) }

  :asked(question) = @state else return false
  answer = protocol.parse_answer(line, question.ticket, @calculation.outputs.size) else return false
  trouble: Problem? = if now < @late_at(question) { none } else { :late }
  @setback = trouble else @trouble else @setback
  @trouble = trouble
  @state = :answered(question.inputs, answer)
  true
}

// Records that the process has ended or is being killed. Its last answer goes with it.
pub fn Helper.go_down(edit self, problem: Problem, now: MonotonicTime) {
  @state = :down(now + restart_delay)
  if @trouble is none or @setback is not none { @setback = problem }
  @trouble = problem
}

// Whether it may be why the set in hand took so long.
pub fn Helper.is_suspect(self) -> Bool { @setback is not none and not @is_set_aside }

pub fn Helper.set_aside_if_suspect(edit self) {
  if @is_suspect() { @is_set_aside = true }
}

pub fn Helper.forget_setback(edit self) {
  @setback = none
  @is_set_aside = false
}

// Returns true if it's time to start a new process.
pub fn Helper.restart_if_due(edit self, now: MonotonicTime) -> Bool {
  :down(until) = @state else return false
  if now < until { return false }
  @state = :started
  @history = proof_only([])
  true
}

// Puts off the time limits of the open question, if there is one.
pub fn Helper.allow_extra(edit self, time: Duration) {
  claim @extra_time == old @extra_time + time

  @extra_time += time
}

// Stops rows from waiting for an answer that's overdue.
pub fn Helper.note_if_late(edit self, now: MonotonicTime) {
  if @state is :asked(question) and now >= @late_at(question) and @trouble is none {
    @trouble = :late
    @setback = :late
  }
}

pub fn Helper.is_hung(self, now: MonotonicTime) -> Bool {
  claim result
    == (@state is :asked(question)
      and now >= question.asked_at + @calculation.timeout + @extra_time + @calculation.hung_after)

  @state is :asked(question) and now >= @hung_at(question)
}

// The next time that the helper needs attention, if it stays silent.
pub fn Helper.next_deadline(self) -> MonotonicTime? {
  match @state {
    :asked(question) => if @trouble is none { @late_at(question) } else { @hung_at(question) }
    :down(until) => until
    :started | :answered(_, _) => none
  }
}

fn Helper.late_at(self, question: Question) -> MonotonicTime {
  question.asked_at + @calculation.timeout + @extra_time
}

fn Helper.hung_at(self, question: Question) -> MonotonicTime {
  @late_at(question) + @calculation.hung_after
}

// It has had a question for as long as a row will wait.
pub spec fn Helper.is_overdue(self, now: MonotonicTime) -> Bool {
  @state is :asked(question) and now >= question.asked_at + @calculation.timeout + @extra_time
}

// The question that it's been asked since it was as `before`, if any.
pub spec fn Helper.new_question(self, before: Helper) -> Question? {
  if @state is :asked(question) and question.ticket > before.last_ticket { question } else { none }
}

// It has a question, and hasn't failed or been late since it last answered in time.
pub spec fn Helper.is_awaited(self) -> Bool { @state is :asked(_) and @trouble is none }

// It's as it was before, but with no setback.
pub spec fn Helper.is_cleared_from(self, before: Helper) -> Bool {
  @setback is none
    and not @is_set_aside
    and @calculation == before.calculation
    and @state == before.state
    and @trouble == before.trouble
    and @last_ticket == before.last_ticket
    and @extra_time == before.extra_time
}
