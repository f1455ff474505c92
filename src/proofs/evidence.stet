// Turns the worksheet's rule for one step into the rules that go back to the sensors, by induction.
part of evidence

spec fn is_worked_out(plan: Plan, set: ReadingSet, helpers: [Helper], outcomes: [Outcome]) -> Bool {
  outcomes.size == plan.steps.size
    and helpers.size == plan.steps.size
    and every at, step in plan.steps {
      helpers[at].calculation == step.calculation
        and worksheet.is_justified(outcomes[at], helpers[at], step.sources, set, outcomes)
    }
}

spec fn Evidence.covers(self, outcomes: [Outcome], helpers: [Helper]) -> Bool {
  @fits(@plan, @set, helpers) and is_worked_out(@plan, @set, helpers, outcomes)
}

pub proof fn worksheet_is_explained(
  plan: Plan,
  set: ReadingSet,
  helpers: [Helper],
  outcomes: [Outcome],
) {
  require is_worked_out(plan, set, helpers, outcomes)
  claim every evidence: Evidence, source: Source {
    if evidence.fits(plan, set, helpers) and entry(source, set, outcomes) is some(value) {
      evidence.explains(value, source)
    }
  } by {
    if evidence.fits(plan, set, helpers) {
      trace_number(evidence, outcomes, helpers, source)
      trace_expiry(evidence, outcomes, helpers, source)
      trace_cause(evidence, outcomes, helpers, source)
      if entry(source, set, outcomes) is some(:known(_, dating, _)) {
        trace_dating(evidence, outcomes, helpers, source, dating)
      }
    }
  }
}

proof fn trace_number(evidence: Evidence, outcomes: [Outcome], helpers: [Helper], source: Source) {
  require evidence.covers(outcomes, helpers)
  decreases depth(source)
  claim if entry(source, evidence.set, outcomes) is some(:known(number, _, _)) {
    evidence.leads_to(number, source)
  }

  if source is :output(at, _) {
    prove every input in evidence.sources(at) {
      if entry(input, evidence.set, outcomes) is some(:known(number, _, _)) {
        evidence.leads_to(number, input)
      }
    } by {
      trace_number(evidence, outcomes, helpers, input)
    }
  }
}

proof fn trace_dating(
  evidence: Evidence,
  outcomes: [Outcome],
  helpers: [Helper],
  source: Source,
  dating: Dating,
) {
  require evidence.covers(outcomes, helpers)
  require entry(source, evidence.set, outcomes) is some(:known(_, own, _))
    and dating.is_no_fresher_than(own)
  decreases depth(source)
  claim evidence.is_honest(dating, source)

  if source is :output(at, _) {
    prove every input in evidence.sources(at) { evidence.is_honest(dating, input) } by {
      trace_dating(evidence, outcomes, helpers, input, dating)
    }
  }
}

proof fn trace_expiry(evidence: Evidence, outcomes: [Outcome], helpers: [Helper], source: Source) {
  require evidence.covers(outcomes, helpers)
  decreases depth(source)
  claim if entry(source, evidence.set, outcomes) is some(:known(_, dating, _))
      and dating.expiry is some(expiry) {
    evidence.expires_at(expiry, source)
  }

  if source is :output(at, _) {
    prove every input in evidence.sources(at) {
      if entry(input, evidence.set, outcomes) is some(:known(_, dating, _))
          and dating.expiry is some(expiry) {
        evidence.expires_at(expiry, input)
      }
    } by {
      trace_expiry(evidence, outcomes, helpers, input)
    }
  }
}

proof fn trace_cause(evidence: Evidence, outcomes: [Outcome], helpers: [Helper], source: Source) {
  require evidence.covers(outcomes, helpers)
  decreases depth(source)
  claim if entry(source, evidence.set, outcomes) is some(:unavailable(cause)) {
    evidence.is_to_blame(cause, source)
  }

  if source is :output(at, _) {
    prove every input in evidence.sources(at) {
      match entry(input, evidence.set, outcomes) {
        some(:known(number, _, _)) => evidence.leads_to(number, input)
        some(:unavailable(cause)) => evidence.is_to_blame(cause, input)
        none => true
      }
    } by {
      trace_number(evidence, outcomes, helpers, input)
      trace_cause(evidence, outcomes, helpers, input)
    }
  }
}

// The step has all of its inputs, and lacks only its helper's answer.
pub spec fn is_ready(at: Int, plan: Plan, set: ReadingSet, outcomes: [Outcome]) -> Bool {
  outcomes.get(at) is some(:pending)
    and plan.steps.get(at) is some(step)
    and every input in step.sources { entry(input, set, outcomes) is some(:known(_, _, _)) }
}

pub proof fn pending_has_a_cause(
  plan: Plan,
  set: ReadingSet,
  helpers: [Helper],
  outcomes: [Outcome],
) {
  require is_worked_out(plan, set, helpers, outcomes), set.values.size == plan.frozen_names.size
  claim every column in plan.columns {
    if entry(column.source, set, outcomes) is none {
      any at in 0..plan.steps.size { is_ready(at, plan, set, outcomes) }
    }
  } by {
    trace_pending(plan, set, helpers, outcomes, column.source)
  }
}

proof fn trace_pending(
  plan: Plan,
  set: ReadingSet,
  helpers: [Helper],
  outcomes: [Outcome],
  source: Source,
) {
  require is_worked_out(plan, set, helpers, outcomes), set.values.size == plan.frozen_names.size
  require is_known(source, plan.frozen_names.size, plan.steps, plan.steps.size)
  decreases depth(source)
  claim if entry(source, set, outcomes) is none {
    any at in 0..plan.steps.size { is_ready(at, plan, set, outcomes) }
  }

  if source is :output(at, _) {
    if plan.steps[at].sources.first_where(input => entry(input, set, outcomes) is none)
        is some(input) {
      trace_pending(plan, set, helpers, outcomes, input)
    }
  }
}
