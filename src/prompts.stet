// Makes sure that a question shows everything that its answer is worked out from.
import ./formulas { Reading }
import ./templates { Definition, Step }
import ./values { Wording, invalid }

pub fn check_prompt(prompt: [Wording], answer: Definition, steps: [Step]) {
  shown = Set.of(prompt.flat_map(wording => wording.names()))
  if shown.has(answer.name) { fail invalid("the question shows its own answer") }

  var needs = answer.formula.readings(), done = Set<Reading>()
  while needs.pop() is some(need) {
    if shown.has(need.name) or not done.add(need) { continue }
    needs.append(inputs(need, steps))
  }
}

// What a student needs in order to work out a value that isn't shown.
fn inputs(need: Reading, steps: [Step]) -> List<Reading> {
  definition = find_definition(need.name, steps)
    else fail invalid("the answer depends on '{need.name}', which the question doesn't show")

  // A student can't know about a rounding that's neither in the question nor in its choices.
  if definition.places is not none and not need.is_quoted {
    fail invalid("the answer depends on '{need.name}', which is rounded but isn't shown")
  }

  definition.formula.readings()
}

// Returns none for a name that's drawn.
fn find_definition(name: Str, steps: [Step]) -> Definition? {
  for step in steps {
    if step.action is :define(definition) and definition.name == name { return definition }
  }

  none
}
