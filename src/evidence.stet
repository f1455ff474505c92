// What it means for a row to be true, in terms of the frozen readings and the helpers' recorded
// answers alone. The rules here follow a value all the way back to the set, where those in
// worksheet.stet go back one step. None of this runs.
part proofs/evidence

import ./helper { Helper }
import ./plan { Plan, Source, is_known }
import ./readings { ReadingSet }
import ./rows { Row }
import ./values { Cause, Dating, Expiry, Number, Value }
import ./worksheet { Outcome, entry }

// One set of readings, and the helpers before and after a call. Answers are read from `before`,
// since a new question replaces one, and failures from `after`, since the call may find some.
pub spec data Evidence { plan: Plan, set: ReadingSet, before: List<Helper>, after: List<Helper> }

pub spec fn Evidence.supports(self, row: Row) -> Bool {
  row.set == @set.number
    and row.date == @set.date
    and row.cells.size == @plan.columns.size
    and every at, column in @plan.columns {
      row.cells[at].name == column.name and @explains(row.cells[at].value, column.source)
    }
}

spec fn Evidence.explains(self, value: Value, source: Source) -> Bool {
  match value {
    :known(number, dating, backup) => @leads_to(number, source)
      and backup == @backup_of(source)
      and @is_honest(dating, source)
      and if dating.expiry is some(expiry) { @expires_at(expiry, source) }
    :unavailable(cause) => @is_to_blame(cause, source)
  }
}

// The number is this set's reading, or is its helper's answer to numbers of which the same is true.
spec fn Evidence.leads_to(self, number: Number, source: Source) -> Bool {
  decreases depth(source)

  match source {
    :frozen(at) => @set.values.get(at) is some(:known(reading, _, _)) and reading == number
    :output(at, position) => @before.get(at) is some(helper)
      and helper.state is :answered(asked, :numbers(answer))
      and answer.get(position) == number
      and asked.size == @sources(at).size
      and every index, input in @sources(at) {
        depth(input) <= at and @leads_to(asked[index], input)
      }
  }
}

// The backup that stands in for this value in the set. None does for a helper's output.
spec fn Evidence.backup_of(self, source: Source) -> Text? {
  if source is :frozen(at) and @set.values.get(at) is some(:known(_, _, backup)) {
    backup
  } else {
    none
  }
}

// It's no fresher than any reading that the value depends on.
spec fn Evidence.is_honest(self, dating: Dating, source: Source) -> Bool {
  decreases depth(source)

  match source {
    :frozen(at) => @set.values.get(at) is some(:known(_, own, _)) and dating.is_no_fresher_than(own)
    :output(at, _) => every input in @sources(at) {
      depth(input) <= at and @is_honest(dating, input)
    }
  }
}

// It's the expiry of a reading that the value depends on.
spec fn Evidence.expires_at(self, expiry: Expiry, source: Source) -> Bool {
  decreases depth(source)

  match source {
    :frozen(at) => @set.values.get(at) is some(:known(_, own, _)) and own.expiry == expiry
    :output(at, _) => any input in @sources(at) {
      depth(input) <= at and @expires_at(expiry, input)
    }
  }
}

// The cause names a sensor, group or helper that the value depends on, and which has that problem.
spec fn Evidence.is_to_blame(self, cause: Cause, source: Source) -> Bool {
  decreases depth(source)

  match source {
    :frozen(at) => @set.values.get(at) is some(:unavailable(own)) and own == cause
    :output(at, _) => @has_failed(at, cause)
      or any input in @sources(at) { depth(input) <= at and @is_to_blame(cause, input) }
  }
}

// The helper is in trouble, has been since the last row, or gave no usable answer to this set's
// inputs.
spec fn Evidence.has_failed(self, at: Size, cause: Cause) -> Bool {
  @plan.steps.get(at)?.calculation.name == cause.origin
    and ((@after.get(at) is some(helper) and helper.trouble == cause.problem)
      or (@before.get(at) is some(helper) and helper.setback == cause.problem)
      or (@before.get(at) is some(helper)
        and helper.state is :answered(asked, :problem(problem))
        and problem == cause.problem
        and @are_inputs(asked, at)))
}

// These are this set's values for the step's inputs, in order.
pub spec fn Evidence.are_inputs(self, numbers: [Number], at: Size) -> Bool {
  numbers.size == @sources(at).size
    and every index, input in @sources(at) { @leads_to(numbers[index], input) }
}

spec fn Evidence.sources(self, at: Size) -> [Source] {
  if at < @plan.steps.size { @plan.steps[at].sources } else { [] }
}

// A step's inputs are all less deep than its outputs, which is why the rules above come to an end.
spec fn depth(source: Source) -> Int {
  match source {
    :frozen(_) => 0
    :output(at, _) => at + 1
  }
}

// It's about this plan and set, and the helpers were as given at some point during the call.
pub spec fn Evidence.fits(self, plan: Plan, set: ReadingSet, helpers: [Helper]) -> Bool {
  @plan == plan
    and @set == set
    and @before.size == helpers.size
    and @after.size == helpers.size
    and every at, helper in helpers {
      helper.trouble == @after[at].trouble
        and (helper.setback is none
          or helper.setback == @before[at].setback
          or helper.setback == helper.trouble)
        and if helper.state is :answered(_, _) { helper.state == @before[at].state }
    }
}
