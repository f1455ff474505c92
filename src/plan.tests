import ./examples { calculation, draft }

test "helpers are put in dependency order, and their inputs are traced" {
  plan = Plan.new(draft("a b", [calculation("last", "y b", "z"), calculation("first", "a", "x y")]))
  expect plan.outline() == "sensors: a b\nfirst: a -> x y\nlast: y b -> z\n"
  expect plan.steps[1].sources == [:output(0, 1), :frozen(1)]
}

fn mistake_in(sensors: Str, helpers: [Calculation]) -> Text {
  _ = Plan.new(draft(sensors, helpers)) catch mistake { return "{mistake}" }
  "none"
}

test "a plan that can't be worked out is refused" {
  expect mistake_in("", []) == "there are no sensors"
  expect mistake_in("a a", []) == "two values are named a"
  expect mistake_in("a", [calculation("f", "", "a")]) == "two values are named a"
  expect mistake_in("a", [calculation("f", "a", "x x")]) == "two values are named x"
  expect mistake_in("a", [calculation("f", "a", "x"), calculation("f", "a", "y")])
    == "two helpers are named f"
  expect mistake_in("a", [calculation("f", "b", "x")]) == "f needs b, which nothing provides"
  expect mistake_in("a", [calculation("f", "x", "x")])
    == "helpers need each other's answers: f needs f"
  expect mistake_in("a", [calculation("f", "y", "x"), calculation("g", "a x", "y")])
    == "helpers need each other's answers: f needs g needs f"
}

type Letter = a | b | w | x | y | z

test "each input is traced to the value of that name" (inputs: [List<Letter>; 3]) {
  lists = inputs.map(letters => letters.map(letter => letter.name).join(" "))
  helpers = [
    calculation("f", lists[0], "w x"),
    calculation("g", lists[1], "y"),
    calculation("h", lists[2], "z"),
  ]

  plan = Plan.new(draft("a b", helpers)) catch mistake {
    expect mistake is :cycle(_)
    return
  }

  expect plan.steps.size == 3
  for step in plan.steps {
    traced = step.sources.map(source => match source {
      :frozen(at) => plan.frozen_names[at]
      :output(at, position) => plan.steps[at].calculation.outputs[position]
    })

    expect traced == step.calculation.inputs.map(name => name[..])
  }
}
