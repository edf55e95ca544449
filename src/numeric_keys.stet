// Works out the key for a part whose answer is a number, whether it's typed or chosen.
import ./formulas { Formula, as_number, precision_of }
import ./grading { Key, Mistake, MistakeAccepted, MovedTooFar, Worked }
import ./long_way { attempt }
import ./numbers { Places, Undefined }
import ./rejections { earns_marks, earns_marks_unseen, no_value, too_far_apart }
import ./templates { Part }
import ./unseen_roundings { find_unfair }
import ./values { Values }
import ./version_rules as rules

pub fn numeric_key(part: Part, places: Places, values: Values) -> Key {
  claim if succeeds and part.answer.places == places { rules.is_key_of(result, part, values) }

  reworked = part.long_way.values(values)
  answer = both_ways(part.answer.formula, values, reworked) catch Undefined(why) {
    fail no_value(part.line, why)
  }

  var mistakes = List<Mistake>()
  for mistake in part.mistakes {
    value = both_ways(mistake.formula, values, reworked) catch Undefined(why) {
      fail no_value(mistake.line, why)
    }

    mistakes.push(Mistake { label: mistake.label, value })
  }

  key = Key(answer, places, part.tolerance, mistakes) catch refusal {
    fail match refusal {
      MovedTooFar(_) => too_far_apart(part)
      MistakeAccepted(accepted) => earns_marks(part, accepted.label)
    }
  }

  check_unseen_numbers(part, key, values)
  key
}

fn both_ways(formula: Formula, values: Values, reworked: Values?) -> Worked {
  claim if succeeds { rules.comes_to(formula, result, values, reworked) }

  value = formula.evaluate(values)
  displayed = as_number(value)
  long_values = reworked else return Worked { displayed, long_way: none }
  long = attempt(() => formula.evaluate(long_values))
    else return Worked { displayed, long_way: none }
  precision = precision_of(value).along_with(precision_of(long))
  Worked { displayed, long_way: Frozen.of(as_number(long)), precision }
}

fn check_unseen_numbers(part: Part, key: Key, values: Values) {
  claim if succeeds { rules.shuts_out_unseen(key, part, values) }

  ways = part.long_way.unseen_ways(values)
  unfair = find_unfair(part.mistakes, ways, (mistake, way) => lands_in_range(key, mistake, way))
  if unfair is some(label) { fail earns_marks_unseen(part, label) }
}

fn lands_in_range(key: Key, formula: Formula, values: Values) -> Bool {
  claim if succeeds and not result { rules.misses_range(key, formula, values) }

  attempt(() => formula.number(values)) is some(x) and key.range.could_accept(x, key.places)
}
