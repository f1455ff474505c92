// Works out every value for one frozen set of readings, from what the helpers have said so far.
//
// No result is carried over from one worksheet to the next. A helper's answer is used only if its
// question matches this worksheet's own values, which is what keeps moments from being mixed.
import ./helper { Helper }
import ./plan { Plan, Source }
import ./readings { ReadingSet }
import ./values { Cause, Number, Value }

// A calculation's inputs, or its outputs. `read_at` is when the oldest reading behind them arrived.
pub type Outcome = numbers(List<Number>, read_at: MonotonicTime) | unavailable(Cause) | pending

// Returns the outputs of each of the plan's steps.
pub fn work_out(plan: Plan, set: ReadingSet, helpers: [Helper]) -> List<Outcome> {
  require helpers.size == plan.steps.size

  var outcomes = List<Outcome>()
  for at, step in plan.steps {
    outcomes.push(outputs_for(helpers[at], gather(step.sources, set, outcomes)))
  }

  outcomes
}

// Collects a calculation's inputs, or says why the first that's missing is.
pub fn gather(sources: [Source], set: ReadingSet, outcomes: [Outcome]) -> Outcome {
  var numbers = List<Number>(), oldest = set.arrived_at
  for source in sources {
    match value_of(source, set, outcomes) else return :pending {
      :known(number, read_at) => {
        numbers.push(number)
        oldest = min(oldest, read_at)
      }
      :unavailable(cause) => return :unavailable(cause)
    }
  }

  :numbers(numbers, oldest)
}

// Returns none if the value is still pending.
pub fn value_of(source: Source, set: ReadingSet, outcomes: [Outcome]) -> Value? {
  match source {
    :sensor(at) => set.values[at]
    :output(at, position) => match outcomes[at] {
      :numbers(numbers, read_at) => :known(numbers[position], read_at)
      :unavailable(cause) => :unavailable(cause)
      :pending => none
    }
  }
}

fn outputs_for(helper: Helper, inputs: Outcome) -> Outcome {
  :numbers(numbers, read_at) = inputs else return inputs
  origin = helper.calculation.name
  if helper.state is :answered(asked, answer) and asked == numbers {
    return match answer {
      :numbers(outputs) => :numbers(outputs, read_at)
      :problem(problem) => :unavailable(Cause { origin, problem })
    }
  }

  if helper.trouble is some(problem) { :unavailable(Cause { origin, problem }) } else { :pending }
}
