// Runs a template's steps in order, to get the values that all the parts of a version share.
import ./formulas { rounded }
import ./rejections { no_value, unmet_condition }
import ./templates { Definition, Template }
import ./values { Value, Values }
import ./version_rules as rules

pub fn work_out(template: Template, picks: [Int]) -> Values {
  claim if succeeds { rules.follows_steps(result, template.steps) }

  var values: Values = Map(), unused = picks
  for at, step in template.steps {
    invariant rules.follows_steps(values, template.steps[..at])

    spec earlier = values
    match step.action {
      :draw(name, draw) => {
        add_value(edit values, name, draw.value(unused[..draw.pick_count()]))
        unused = unused[draw.pick_count()..]
      }
      :define(definition) => {
        value = value_of(definition, values) catch why { fail no_value(step.line, why) }
        add_value(edit values, definition.name, value)
      }
      :condition(condition) => {
        is_met = condition.is_true(values) catch why { fail no_value(step.line, why) }
        if not is_met { fail unmet_condition(step.line) }
      }
    }

    proof rules.later_values_keep_steps(earlier, values, template.steps[..at])
  }

  values
}

// A value is never replaced, or a condition that it had met might no longer hold.
fn add_value(edit values: Values, name: Str, take value: Value) {
  if values.put(name, value) is not none { panic("the bank's reader refuses a name that's taken") }
}

fn value_of(definition: Definition, values: Values) -> Value {
  exact = definition.formula.evaluate(values)
  if definition.places is some(places) { rounded(exact, places) } else { exact }
}
