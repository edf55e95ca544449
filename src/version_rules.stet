// What a version owes to its template. These definitions are only for claims, and use none of the
// code that makes a version.
import ./templates { Action, Step }
import ./values { Values }

// Whether each step holds of these values. A step is worked out before the later ones, so it's
// given only some of the values. It has all that it reads, since a missing name is a panic.
pub spec fn follows_steps(values: Values, steps: [Step]) -> Bool {
  every step in steps {
    any earlier: Values {
      is_part_of(earlier, values) and holds(step.action, earlier, values)
    }
  }
}

pub spec fn is_part_of(earlier: Values, values: Values) -> Bool {
  every name, value in earlier { values.get(name) == value }
}

pub spec fn holds(action: Action, earlier: Values, values: Values) -> Bool {
  match action {
    :draw(name, _) => values.has(name)
    :condition(condition) => condition.is_true(earlier) returns true
    :define(definition) => values.get(definition.name) is some(value) and match definition.places {
      none => definition.formula.evaluate(earlier) returns exact and value == exact
      some(places) => definition.formula.number(earlier) returns exact
        and value is :decimal(shown)
        and shown.places == places
        and shown.units.value() == exact.rounded_units(places)
    }
  }
}

pub proof fn later_values_keep_steps(values: Values, later: Values, steps: [Step]) {
  require follows_steps(values, steps), is_part_of(values, later)

  claim follows_steps(later, steps)
}
