// Finds a helper that would mix a group's instant with another moment.
import ./plan { Mistake, Plan, Source, Step }

// Fails if a helper depends on a group's value, and also on another group's or on the live value of
// one of that group's sensors.
pub fn check(plan: Plan) {
  var start = plan.sensors.size
  for group in plan.groups {
    end = start + group.members.size
    is_own = List.filled_by(plan.frozen_names.size, at => start <= at < end)
    var is_rival = List.filled_by(is_own.size, at => at >= plan.sensors.size and not is_own[at])
    for member in group.members { is_rival[member.sensor] = true }

    own = find_needs(plan.steps, is_own)
    rivals = find_needs(plan.steps, is_rival)
    for at, step in plan.steps {
      (some(value), some(rival)) = (own[at], rivals[at]) else continue
      names = plan.frozen_names
      fail Mistake.mixed_moments(step.calculation.name, names[value], names[rival])
    }

    start = end
  }
}

// For each step, one of the marked frozen values that it depends on, if there's any.
fn find_needs(steps: [Step], is_marked: [Bool]) -> List<Size?> {
  var needs = List<Size?>()
  for step in steps {
    found = step.sources.filter_map(source => match source {
      :frozen(at) => if is_marked[at] { at } else { none }
      :output(at, _) => needs[at]
    })

    needs.push(found.first())
  }

  needs
}
