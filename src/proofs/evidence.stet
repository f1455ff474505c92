// Turns the worksheet's rule for one step into the rules that go back to the sensors, by induction.
part of evidence

spec fn is_worked_out(plan: Plan, set: ReadingSet, helpers: [Helper], outcomes: [Outcome]) -> Bool {
  outcomes.size == plan.steps.size
    and helpers.size == plan.steps.size
    and every at, step in plan.steps {
      helpers[at].calculation == step.calculation
        and worksheet.is_justified(outcomes[at], helpers[at], step.sources, set, outcomes)
    }
}

spec fn Evidence.covers(self, outcomes: [Outcome], helpers: [Helper]) -> Bool {
  @fits(@plan, @set, helpers) and is_worked_out(@plan, @set, helpers, outcomes)
}

pub proof fn worksheet_is_explained(
  plan: Plan,
  set: ReadingSet,
  helpers: [Helper],
  outcomes: [Outcome],
) {
  require is_worked_out(plan, set, helpers, outcomes)
  claim every evidence: Evidence, source: Source {
    if evidence.fits(plan, set, helpers) and entry(source, set, outcomes) is some(value) {
      evidence.explains(value, source)
    }
  } by {
    if evidence.fits(plan, set, helpers) {
      trace_number(evidence, outcomes, helpers, source)
      trace_expiry(evidence, outcomes, helpers, source)
      trace_cause(evidence, outcomes, helpers, source)
      if entry(source, set, outcomes) is some(:known(_, dating)) {
        trace_dating(evidence, outcomes, helpers, source, dating)
      }
    }
  }
}

proof fn trace_number(evidence: Evidence, outcomes: [Outcome], helpers: [Helper], source: Source) {
  require evidence.covers(outcomes, helpers)
  decreases depth(source)
  claim if entry(source, evidence.set, outcomes) is some(:known(number, _)) {
    evidence.leads_to(number, source)
  }

  if source is :output(at, _) {
    prove every input in evidence.sources(at) {
      if entry(input, evidence.set, outcomes) is some(:known(number, _)) {
        evidence.leads_to(number, input)
      }
    } by {
      trace_number(evidence, outcomes, helpers, input)
    }
  }
}

proof fn trace_dating(
  evidence: Evidence,
  outcomes: [Outcome],
  helpers: [Helper],
  source: Source,
  dating: Dating,
) {
  require evidence.covers(outcomes, helpers)
  require entry(source, evidence.set, outcomes) is some(:known(_, own))
    and dating.is_no_fresher_than(own)
  decreases depth(source)
  claim evidence.is_honest(dating, source)

  if source is :output(at, _) {
    prove every input in evidence.sources(at) { evidence.is_honest(dating, input) } by {
      trace_dating(evidence, outcomes, helpers, input, dating)
    }
  }
}

proof fn trace_expiry(evidence: Evidence, outcomes: [Outcome], helpers: [Helper], source: Source) {
  require evidence.covers(outcomes, helpers)
  decreases depth(source)
  claim if entry(source, evidence.set, outcomes) is some(:known(_, dating))
      and dating.expiry is some(expiry) {
    evidence.expires_at(expiry, source)
  }

  if source is :output(at, _) {
    prove every input in evidence.sources(at) {
      if entry(input, evidence.set, outcomes) is some(:known(_, dating))
          and dating.expiry is some(expiry) {
        evidence.expires_at(expiry, input)
      }
    } by {
      trace_expiry(evidence, outcomes, helpers, input)
    }
  }
}

proof fn trace_cause(evidence: Evidence, outcomes: [Outcome], helpers: [Helper], source: Source) {
  require evidence.covers(outcomes, helpers)
  decreases depth(source)
  claim if entry(source, evidence.set, outcomes) is some(:unavailable(cause)) {
    evidence.is_to_blame(cause, source)
  }

  if source is :output(at, _) {
    prove every input in evidence.sources(at) {
      match entry(input, evidence.set, outcomes) {
        some(:known(number, _)) => evidence.leads_to(number, input)
        some(:unavailable(cause)) => evidence.is_to_blame(cause, input)
        none => true
      }
    } by {
      trace_number(evidence, outcomes, helpers, input)
      trace_cause(evidence, outcomes, helpers, input)
    }
  }
}
