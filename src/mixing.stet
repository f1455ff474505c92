// Finds a helper that would mix a group's instant with another moment.
import ./groups { Group }
import ./plan { Mistake, Plan, Source, Step, is_in_order }

// Fails if a helper depends on a group's value, and also on another group's or on the live value of
// one of that group's sensors. A sensor whose backup is one of those may have its live value.
pub fn check(plan: Plan) {
  claim succeeds == keeps_moments_apart(plan)

  var start = plan.sensors.size
  for group in plan.groups {
    check_group(plan, group, start)
    start += group.members.size
  }
}

// The group's values begin at `start`, among the frozen ones.
fn check_group(plan: Plan, group: Group, start: Int) {
  proved require group.is_among(plan.sensors)
  claim succeeds == keeps_apart(plan, group, start)

  names = plan.frozen_names
  is_own = List.filled_by(names.size, at => start <= at < start + group.members.size)
  var is_member = List.filled(plan.sensors.size, false)
  for member in group.members { is_member[member.sensor] = true }
  prove every at in 0..plan.sensors.size {
    is_member[at] == any member in group.members { member.sensor == at }
  }

  is_rival = List.filled_by(names.size, at => if at < plan.sensors.size {
    is_member[at] or (plan.backups[at] is some(backup) and is_member[backup.sensor])
  } else {
    not is_own[at]
  })

  prove every at in 0..names.size { is_rival[at] == is_rival_of(plan, group, start, at) }

  own = find_needs(plan.steps, is_own)
  rivals = find_needs(plan.steps, is_rival)
  for at, step in plan.steps {
    (some(value), some(rival)) = (own[at], rivals[at]) else continue
    other = if plan.backups.get(rival) is some(some(backup)) and not is_member[rival] {
      "{names[rival]}'s backup {backup.name}"
    } else {
      names[rival]
    }

    fail Mistake.mixed_moments(step.calculation.name, names[value], other)
  }
}

// For each step, one of the marked frozen values that it depends on, if there's any.
fn find_needs(steps: [Step], is_marked: [Bool]) -> List<Size?> {
  proved require is_in_order(is_marked.size, steps)
  claim result.size == steps.size
    and every at, need in result { is_need(need, at, steps, is_marked) }

  var needs = List<Size?>()
  for step in steps {
    found = step.sources.filter_map(source => match source {
      :frozen(at) => if is_marked[at] { at } else { none }
      :output(at, _) => needs[at]
    })

    needs.push(found.first())
  }

  needs
}

pub spec fn keeps_moments_apart(plan: Plan) -> Bool {
  every at, group in plan.groups { keeps_apart(plan, group, start_of(plan, at)) }
}

// No step depends both on one of the group's values and on a rival.
spec fn keeps_apart(plan: Plan, group: Group, start: Int) -> Bool {
  count = plan.frozen_names.size
  every step in 0..plan.steps.size, own in 0..count, other in 0..count {
    not (start <= own < start + group.members.size
      and is_rival_of(plan, group, start, other)
      and depends_on(step, own, plan.steps)
      and depends_on(step, other, plan.steps))
  }
}

// It's one of the group's sensors, has one of them as its backup, or is another group's value.
spec fn is_rival_of(plan: Plan, group: Group, start: Int, value: Int) -> Bool {
  if value < plan.sensors.size {
    any member in group.members {
      member.sensor == value or plan.sensors.get(value)?.backup == member.name
    }
  } else {
    value < start or value >= start + group.members.size
  }
}

// Where this group's values begin, among the frozen ones.
spec fn start_of(plan: Plan, group: Int) -> Int {
  plan.sensors.size
    + plan.groups[..group.clamp(0, plan.groups.size)].sum(earlier => earlier.members.size)
}

// Whether the step reads this frozen value, directly or through other steps.
spec fn depends_on(step: Int, value: Int, steps: [Step]) -> Bool {
  decreases step

  0 <= step < steps.size and any source in steps[step].sources {
    match source {
      :frozen(at) => at == value
      :output(at, _) => at < step and depends_on(at, value, steps)
    }
  }
}

spec fn is_need(need: Size?, step: Int, steps: [Step], is_marked: [Bool]) -> Bool {
  match need {
    some(value) => value < is_marked.size and is_marked[value] and depends_on(step, value, steps)
    none => every value in 0..is_marked.size {
      not (is_marked[value] and depends_on(step, value, steps))
    }
  }
}
