// Decides what to ask, when a row is ready and which processes to start or stop. It's told what
// happened and when, and uses no ports.
//
// One set of readings is worked on at a time. When its row is done the newest set is next, and any
// in between are skipped.
import ./evidence { Evidence, is_ready, pending_has_a_cause, worksheet_is_explained }
import ./helper { Helper, Question }
import ./plan { Plan }
import ./protocol
import ./readings { ReadingSet, Readings }
import ./rows { Row }
import ./values { Cause, Problem }
import ./worksheet

// Helpers are identified by their step's position in the plan.
pub type Action = start(Size) | ask(Size, Question) | stop(Size) | report(Cause)

pub type Coordinator {
  pub readonly plan: Plan,
  pub readonly readings: Readings,
  helpers: List<Helper>,
  in_progress: ReadingSet? = none,
  // How long the set in hand has been held up by starting processes, or by a stalled log.
  time_lost: Duration = 0s,
  last_row: Row? = none,
  actions: List<Action>,
  have_readings_ended: Bool = false,
}
  claim @readings.are_for(@plan.sensors, @plan.groups)
  claim @helpers.size == @plan.steps.size
    and every at, helper in @helpers { helper.calculation == @plan.steps[at].calculation }
  claim every method { @plan == old @plan }
  claim every method except [record] { identical(@readings, old @readings) }
  // Nothing that happens while a set is worked on can touch it.
  claim every method except [advance, finish] {
    @in_progress == old @in_progress and @last_row == old @last_row
  }
  // An answer comes only from a line that its helper printed.
  claim every method except [hear] { have_no_new_answers(@helpers, old @helpers) }
  // A helper's health changes only by its own line, its own failure or its own time limit.
  claim every method except [hear, give_up_on, advance, enforce_time_limits] {
    every at, helper in old @helpers {
      @helpers[at].trouble == helper.trouble and @helpers[at].setback == helper.setback
    }
  }
  claim every method except [advance, finish] {
    every at, helper in old @helpers { @helpers[at].is_set_aside == helper.is_set_aside }
  }
  // Nothing but lost time puts off a helper's time limits.
  claim every method except [allow_for_lost_time] {
    every at, helper in @helpers {
      helper.extra_time == 0s or helper.extra_time == (old @helpers)[at].extra_time
    }
  }
  // Each new question is queued once, for the helper that it's recorded against, and no other is.
  claim every method except [take_actions] { @has_queued_its_questions(old self) }
  claim if @in_progress is some(set) {
    set.number > 0 and set.values.size == @plan.frozen_names.size
  }
  claim if @last_row is some(row) { row.set <= @readings.line_count }
  claim if @in_progress is some(set) {
    set.number <= @readings.line_count and if @last_row is some(row) { row.set <= set.number }
  }

pub fn Coordinator.new(plan: Plan) -> Coordinator {
  Coordinator {
    plan,
    readings: Readings.new(plan.sensors, plan.backups, plan.groups),
    helpers: plan.steps.map(step => Helper.new(step.calculation)),
    actions: List.filled_by(plan.steps.size, at => Action.start(at)),
  }
}

pub fn Coordinator.record(edit self, line: [u8], date: MonotonicTime) {
  claim fails == any word in line.word_list() { not word.has('=') }
  claim if fails {
    identical(self, old self)
  } else {
    @readings.have_taken_in(line, date, old @readings)
  }

  @readings.record(line, date)
}

// From now on no helper is restarted, so that the work comes to an end.
pub fn Coordinator.end_readings(edit self) { @have_readings_ended = true }

// The helper's last trouble, if the readings have ended since its restart was asked for.
pub fn Coordinator.reason_to_stay_down(self, at: Size) -> Problem? {
  if @have_readings_ended { @helpers[at].trouble } else { none }
}

// Takes in a line that a helper printed.
pub fn Coordinator.hear(edit self, at: Size, line: [u8], now: MonotonicTime) {
  claim are_others_untouched(@helpers, old @helpers, at)
  claim if (old @helpers)[at].state is :asked(question)
      and protocol.parse_answer(line, question.ticket, @helpers[at].calculation.outputs.size)
        is some(answer) {
    @helpers[at].state == :answered(question.inputs, answer)
  } else {
    @helpers[at].state is :down(_)
  }

  if not @helpers[at].hear(line, now) { @give_up_on(at, :out_of_step, now) }
}

// Stops the helper's process, if it's still running, and starts another after a delay.
pub fn Coordinator.give_up_on(edit self, at: Size, problem: Problem, now: MonotonicTime) {
  claim @helpers[at].state is :down(_) and are_others_untouched(@helpers, old @helpers, at)
  claim (old @helpers)[at].state is :down(_) or @actions.last() == :stop(at)

  edit helper = @helpers[at]
  if helper.state is :down(_) { return }  // The first problem is the one to show.

  // A helper that keeps failing in the same way would otherwise fill the log.
  if helper.trouble != problem {
    @actions.push(:report(Cause { origin: helper.calculation.name, problem }))
  }

  helper.go_down(problem, now)
  @actions.push(:stop(at))
}

// For this long, no question could be sent and no answer heard. That's no helper's fault.
pub fn Coordinator.allow_for_lost_time(edit self, length: Duration) {
  // Every helper's time limits are put off by just that long.
  claim every at, helper in old @helpers {
    @helpers[at].state == helper.state and @helpers[at].extra_time == helper.extra_time + length
  }

  for edit helper in @helpers { helper.allow_extra(length) }
  @time_lost += length
}

// Does all that can be done now, and returns a row if there's news for the display. Call it after
// any of the methods above and at `next_deadline`, and then carry out `take_actions`.
pub fn Coordinator.advance(edit self, now: MonotonicTime) -> Row? {
  // A row is true to one frozen set: the one that was being worked on, or the newest.
  claim if result is some(row) {
    (old @in_progress is some(set) and @evidence(set, old @helpers).supports(row))
      or (@readings.freeze(now) is some(set) and @evidence(set, old @helpers).supports(row))
  }

  // A helper is asked only about its own inputs, all from one of those two sets.
  claim every at, helper in @helpers {
    if helper.new_question((old @helpers)[at]) is some(question) {
      (old @in_progress is some(set)
          and @evidence(set, old @helpers).are_inputs(question.inputs, at))
        or (@readings.freeze(now) is some(set)
          and @evidence(set, old @helpers).are_inputs(question.inputs, at))
    }
  }

  // Only a healthy helper that has a question holds up a row. Otherwise the last row is true to the
  // newest set, whichever helpers are down.
  claim if @in_progress is not none {
    any helper in @helpers { helper.is_awaited() }
  } else if @readings.freeze(now) is some(set) {
    @last_row is some(row) and @evidence(set, old @helpers).supports(row)
  }

  // A set is dropped without its row, or a later one, only for newer readings in place of stale
  // ones. That uses up the lost time or sets one more helper aside, so it can't go on for ever.
  claim if old @in_progress is some(set) and @in_progress != set and not @has_row_for(set) {
    @in_progress is some(newest)
      and newest.renews(set.values, set.date, now)
      and @time_lost == 0s
      and (old @time_lost > 0s
        or any at, helper in old @helpers { @helpers[at].is_set_aside and not helper.is_set_aside })
  }

  // And it has to be dropped then, if any helper that wasn't set aside has failed or recovered.
  claim if old @in_progress is some(set)
      and @readings.freeze(now) is some(newest)
      and newest.renews(set.values, set.date, now)
      and result is some(row) {
    @evidence(newest, old @helpers).supports(row) or every helper in old @helpers {
      helper.is_set_aside
        or (helper.setback is none and not (helper.is_awaited() and helper.is_overdue(now)))
    }
  }

  // Until the set in hand has a row, a helper that was set aside gets no question to be late for.
  claim if old @in_progress is some(set) and not @has_row_for(set) {
    every at, helper in old @helpers {
      if helper.is_set_aside {
        @helpers[at].is_set_aside and @helpers[at].new_question(helper) is none
      }
    }
  }

  // A helper that has recovered is blamed in one more row at most.
  claim if result is not none {
    every helper in @helpers { helper.setback is none }
  }

  // Rows never go back to an earlier set.
  claim @last_row == if result is none { old @last_row } else { result }
  claim if result is some(row) and old @last_row is some(previous) { row.set >= previous.set }

  // The only set that's ever begun is the newest.
  claim @in_progress is none
    or @in_progress == old @in_progress
    or @in_progress == @readings.freeze(now)

  // Rows stop waiting for a helper just when its answer is overdue.
  claim every at, helper in old @helpers {
    if helper.is_overdue(now) {
      @helpers[at].trouble is not none
    } else {
      @helpers[at].trouble == helper.trouble
    }
  }

  @enforce_time_limits(now)

  frozen = @readings.freeze(now)
  var finished: Row? = none
  if @in_progress is some(set) and frozen is some(newer) {
    finished = try @finish(set, newer, now)
    @in_progress = none
    forget_setbacks(edit @helpers)
  }

  // The prover is far quicker if it takes the questions one stage at a time.
  prove @has_queued_its_questions(old self)

  // Restarts come between rows, so that helpers that keep crashing can't keep one from coming.
  if not @have_readings_ended { @restart_helpers(now) }
  prove @has_queued_its_questions(old self)  // As above.

  // The same readings may give a new row, if one has gone stale or a helper has failed or
  // recovered.
  newest = try frozen
  @time_lost = 0s
  newest_row = @work_on(newest, now)
  if newest_row is none { @in_progress = newest } else { forget_setbacks(edit @helpers) }

  row = newest_row else try finished
  if @last_row == row { return none }
  @last_row = row
  row
}

// Works on the set in hand, and returns its row once it's complete.
//
// A row that went stale over a helper's trouble would blank values that don't depend on that
// helper. So the newest set is done in its place, without the helpers that may have held it up.
fn Coordinator.finish(edit self, set: ReadingSet, newest: ReadingSet, now: MonotonicTime) -> Row? {
  proved require @in_progress == set and @readings.freeze(now) == newest
  claim @last_row == old @last_row
  claim if @in_progress != set {
    @in_progress == newest
      and newest.renews(set.values, set.date, now)
      and @time_lost == 0s
      and (old @time_lost > 0s
        or any at, helper in old @helpers { @helpers[at].is_set_aside and not helper.is_set_aside })
  }

  claim if result is not none
      and @in_progress != newest
      and newest.renews(set.values, set.date, now) {
    every helper in old @helpers { not helper.is_suspect() }
  }

  claim every at, helper in old @helpers {
    if helper.is_set_aside { @helpers[at] == helper }
  }

  claim if result is none {
    any helper in @helpers { helper.is_awaited() }
  }

  claim if result is some(row) { @in_progress is some(done) and row.set == done.number }
  claim every evidence: Evidence {
    if @in_progress is some(done)
        and evidence.fits(@plan, done, old @helpers)
        and result is some(row) {
      evidence.supports(row)
    }
  }

  claim every earlier: Evidence, later: Evidence {
    if earlier.fits(@plan, set, old @helpers) and later.fits(@plan, newest, old @helpers) {
      every at, helper in old @helpers {
        if @helpers[at].new_question(helper) is some(question) {
          earlier.are_inputs(question.inputs, at) or later.are_inputs(question.inputs, at)
        }
      }
    }
  }

  row = try @work_on(set, now)
  if not @is_spoiled(set, newest, now) { return row }

  for edit helper in @helpers { helper.set_aside_if_suspect() }

  // Without this step, the proof needs a long search.
  prove every at, helper in old @helpers {
    @helpers[at].is_set_aside == (helper.setback is not none)
  }

  @in_progress = newest
  @time_lost = 0s
  @work_on(newest, now)
}

// Whether a helper's trouble, or its restart, may have cost the set a working sensor.
fn Coordinator.is_spoiled(self, set: ReadingSet, newest: ReadingSet, now: MonotonicTime) -> Bool {
  newest.renews(set.values, set.date, now)
    and (@helpers.any(helper => helper.is_suspect())
      or newest.renews(set.values, now - @time_lost, now))
}

fn forget_setbacks(edit helpers: [Helper]) {
  claim every at, helper in old helpers { helpers[at].is_cleared_from(helper) }

  for edit helper in helpers { helper.forget_setback() }
}

fn Coordinator.enforce_time_limits(edit self, now: MonotonicTime) {
  claim every at, helper in old @helpers {
    after = @helpers[at]
    if helper.is_overdue(now) {
      after.trouble is not none
        and (after.setback == after.trouble
          or (helper.trouble is not none and after.setback == helper.setback))
    } else {
      after == helper
    }
  }

  for at in 0..@helpers.size {
    @helpers[at].note_if_late(now)
    if @helpers[at].is_hung(now) { @give_up_on(at, :hung, now) }
  }
}

// Asks each helper whose inputs are ready and new. Returns the set's row, if it's complete.
fn Coordinator.work_on(edit self, set: ReadingSet, now: MonotonicTime) -> Row? {
  proved require set.values.size == @plan.frozen_names.size
  claim if result is none {
    any helper in @helpers { helper.is_awaited() }
  }

  claim result == Row.of(@plan, set, worksheet.work_out(@plan, set, old @helpers))
  claim every evidence: Evidence {
    if evidence.fits(@plan, set, old @helpers) and result is some(row) { evidence.supports(row) }
  }

  claim every at, helper in old @helpers {
    @helpers[at] == helper
      or (helper.state is not :asked(_)
        and not helper.is_set_aside
        and @helpers[at].new_question(helper) is not none)
  }

  claim every evidence: Evidence {
    if evidence.fits(@plan, set, old @helpers) {
      every at, helper in old @helpers {
        if @helpers[at].new_question(helper) is some(question) {
          evidence.are_inputs(question.inputs, at)
        }
      }
    }
  }

  outcomes = worksheet.work_out(@plan, set, @helpers)
  proof worksheet_is_explained(@plan, set, @helpers, outcomes)
  proof pending_has_a_cause(@plan, set, @helpers, outcomes)
  spec before = @helpers
  for at, step in @plan.steps {
    invariant every later in at..@helpers.size { @helpers[later] == before[later] }
    invariant every done in 0..at {
      if is_ready(done, @plan, set, outcomes) { @helpers[done].is_awaited() }
    }

    :numbers(inputs, _) = worksheet.gather(step.sources, set, outcomes) else continue
    if @helpers[at].ask(inputs, now) is some(question) { @actions.push(:ask(at, question)) }
  }

  Row.of(@plan, set, outcomes)
}

fn Coordinator.restart_helpers(edit self, now: MonotonicTime) {
  claim every at, helper in old @helpers {
    @helpers[at] == helper
      or (helper.state is :down(_)
        and @helpers[at].state is :started
        and @helpers[at].trouble == helper.trouble)
  }

  // No helper stays down past its delay.
  claim every helper in @helpers {
    if helper.state is :down(until) { now < until }
  }

  for at in 0..@helpers.size {
    if @helpers[at].restart_if_due(now) { @actions.push(:start(at)) }
  }
}

pub fn Coordinator.take_actions(edit self) -> List<Action> {
  claim result == old @actions and @actions.is_empty() and @helpers == old @helpers

  replace(edit @actions, [])
}

// When to call `advance` again if nothing else happens, given the time of its last call.
pub fn Coordinator.next_deadline(self, now: MonotonicTime) -> MonotonicTime? {
  // A deadline that had already come would make the event loop spin.
  claim if result is some(time) { time > now }

  // The event loop wakes by the time that any answer which a row waits for is overdue.
  claim every helper in @helpers {
    if helper.is_awaited() and not helper.is_overdue(now) and helper.state is :asked(question) {
      result is some(time)
        and time <= question.asked_at + helper.calculation.timeout + helper.extra_time
    }
  }

  var deadlines = @helpers.filter_map(helper => helper.next_deadline()).filter(time => time > now)
  if @readings.next_expiry(now) is some(expiry) { deadlines.push(expiry) }
  deadlines.min()
}

// After `advance`, whether the last row has been given.
pub fn Coordinator.is_finished(self) -> Bool {
  @have_readings_ended and not @helpers.any(helper => helper.state is :asked(_))
}

spec fn Coordinator.has_row_for(self, set: ReadingSet) -> Bool {
  @last_row is some(row) and row.set >= set.number
}

spec fn have_no_new_answers(helpers: [Helper], before: [Helper]) -> Bool {
  helpers.size == before.size and every at, helper in helpers {
    if helper.state is :answered(_, _) { helper.state == before[at].state }
  }
}

spec fn are_others_untouched(helpers: [Helper], before: [Helper], changed: Int) -> Bool {
  helpers.size == before.size
    and every at, helper in helpers { at == changed or helper == before[at] }
}

spec fn Coordinator.evidence(self, set: ReadingSet, before: [Helper]) -> Evidence {
  Evidence { plan: @plan, set, before, after: @helpers }
}

spec fn Coordinator.has_queued_its_questions(self, before: Coordinator) -> Bool {
  @helpers.size == before.helpers.size and every at, helper in @helpers {
    was = before.helpers[at]
    earlier = questions_for(at, before.actions)
    helper.last_ticket >= was.last_ticket
      and if helper.new_question(was) is some(question) {
        questions_for(at, @actions) == earlier + [question]
      } else {
        questions_for(at, @actions) == earlier
          and if helper.state is :asked(_) { helper.state == was.state }
      }
  }
}

spec fn questions_for(helper: Int, actions: [Action]) -> [Question] {
  last = actions.last() else return []
  earlier = questions_for(helper, actions[..actions.size - 1])
  if last is :ask(at, question) and at == helper { earlier + [question] } else { earlier }
}
