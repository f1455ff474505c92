// Works out every value for one frozen set of readings, from what the helpers have said so far.
//
// No result is carried over from one worksheet to the next. A helper's answer is used only if its
// question matches this worksheet's own values, which is what keeps moments from being mixed.
import ./helper { Helper }
import ./plan { Plan, Source }
import ./readings { ReadingSet }
import ./values { Cause, Dating, Number, Value }

// A calculation's inputs, or its outputs.
pub type Outcome = numbers(List<Number>, Dating) | unavailable(Cause) | pending

// Returns the outputs of each of the plan's steps.
pub fn work_out(plan: Plan, set: ReadingSet, helpers: [Helper]) -> List<Outcome> {
  require helpers.size == plan.steps.size
  claim result.size == plan.steps.size
  claim every at, step in plan.steps {
    is_justified(result[at], helpers[at], step.sources, set, result)
  }

  var outcomes = List<Outcome>()
  for at, step in plan.steps {
    invariant outcomes.size == at
    invariant every done in 0..at {
      is_justified(outcomes[done], helpers[done], plan.steps[done].sources, set, outcomes)
    }

    outcomes.push(outputs_for(helpers[at], gather(step.sources, set, outcomes)))
  }

  outcomes
}

// Collects a calculation's inputs, or says why the first that's missing is.
pub fn gather(sources: [Source], set: ReadingSet, outcomes: [Outcome]) -> Outcome {
  claim match result {
    :numbers(numbers, dating) =>
      are_values_of(numbers, sources, set, outcomes) and is_dated_by(dating, sources, set, outcomes)
    :unavailable(cause) => any source in sources {
      entry(source, set, outcomes) == :unavailable(cause)
    }
    :pending => any source in sources { entry(source, set, outcomes) is none }
  }

  var numbers = List<Number>(), combined = Dating { date: set.date }
  for source in sources {
    match value_of(source, set, outcomes) else return :pending {
      :known(number, dating, _) => {
        numbers.push(number)
        combined.include(dating)
      }
      :unavailable(cause) => return :unavailable(cause)
    }
  }

  :numbers(numbers, combined)
}

// Returns none if the value is still pending.
pub fn value_of(source: Source, set: ReadingSet, outcomes: [Outcome]) -> Value? {
  match source {
    :frozen(at) => set.values[at]
    :output(at, position) => match outcomes[at] {
      :numbers(numbers, dating) => :known(numbers[position], dating, none)
      :unavailable(cause) => :unavailable(cause)
      :pending => none
    }
  }
}

fn outputs_for(helper: Helper, inputs: Outcome) -> Outcome {
  :numbers(numbers, dating) = inputs else return inputs
  origin = helper.calculation.name
  if helper.is_set_aside and helper.setback is some(problem) {
    return :unavailable(Cause { origin, problem })
  }

  if helper.state is :answered(asked, answer) and asked == numbers {
    return match answer {
      :numbers(outputs) => :numbers(outputs, dating)
      :problem(problem) => :unavailable(Cause { origin, problem })
    }
  }

  if helper.trouble is some(problem) { :unavailable(Cause { origin, problem }) } else { :pending }
}

// The rules for one helper's outputs, given the frozen readings and every step's outputs.
pub spec fn is_justified(
  outputs: Outcome,
  helper: Helper,
  sources: [Source],
  set: ReadingSet,
  outcomes: [Outcome],
) -> Bool {
  has_answered =
    helper.state is :answered(asked, _) and are_values_of(asked, sources, set, outcomes)
  match outputs {
    // Numbers are the helper's answer to exactly these inputs, and are no fresher than any of them.
    :numbers(numbers, dating) => has_answered
      and helper.state is :answered(_, :numbers(answer))
      and numbers == answer
      and is_dated_by(dating, sources, set, outcomes)
    // A value is lost only if one of its inputs is, or its own helper has failed.
    :unavailable(cause) => (any source in sources {
      entry(source, set, outcomes) == :unavailable(cause)
    })
      or (cause.origin == helper.calculation.name
        and if helper.is_set_aside {
          helper.setback == cause.problem
        } else if has_answered {
          helper.state is :answered(_, :problem(problem)) and problem == cause.problem
        } else {
          helper.trouble == cause.problem
        })
    // A row waits only for a healthy helper that has its inputs and has yet to answer.
    :pending => (any source in sources { entry(source, set, outcomes) is none })
      or (helper.trouble is none
        and not helper.is_set_aside
        and not has_answered
        and every source in sources { entry(source, set, outcomes) is some(:known(_, _, _)) })
  }
}

spec fn are_values_of(
  numbers: [Number],
  sources: [Source],
  set: ReadingSet,
  outcomes: [Outcome],
) -> Bool {
  numbers.size == sources.size and every at, source in sources {
    entry(source, set, outcomes) is some(:known(number, _, _)) and number == numbers[at]
  }
}

spec fn is_dated_by(
  dating: Dating,
  sources: [Source],
  set: ReadingSet,
  outcomes: [Outcome],
) -> Bool {
  // It's no fresher than any input, and goes stale only when one of them does.
  (every source in sources {
    entry(source, set, outcomes) is some(:known(_, input, _)) and dating.is_no_fresher_than(input)
  })
    and (dating.expiry is none or any source in sources {
      entry(source, set, outcomes) is some(:known(_, input, _)) and input.expiry == dating.expiry
    })
}

// What the worksheet holds for a source. This is kept apart from `value_of`, which it checks.
pub spec fn entry(source: Source, set: ReadingSet, outcomes: [Outcome]) -> Value? {
  match source {
    :frozen(at) => set.values.get(at)
    :output(at, position) => match outcomes.get(at) {
      some(:numbers(numbers, dating)) => :known(try numbers.get(position), dating, none)
      some(:unavailable(cause)) => :unavailable(cause)
      some(:pending) | none => none
    }
  }
}
