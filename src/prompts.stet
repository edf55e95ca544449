// Builds each part's prompt, so that it shows everything that its answer is worked out from.
import ./formulas { Reading }
import ./templates { Definition, Step }
import ./values { Wording, invalid, names_in }

// What the teacher wrote for one part. `restatement` gives its answer to later parts.
pub data PartText { givens: List<Wording>, ask: Wording, answer: Definition, restatement: Wording }

pub fn PartText.wordings(self) -> List<Wording> { @givens + [@ask, @restatement] }

// How much of an earlier part is repeated. Its givens stay together, and come with its answer,
// since one sentence often leans on another.
type Recap = nothing | givens | givens_and_answer

fn PartText.recap(self, recap: Recap) -> List<Wording> {
  match recap {
    :nothing => []
    :givens => @givens
    :givens_and_answer => @givens + [@restatement]
  }
}

// The prompt is the stem, then what's needed from earlier parts, and then the part's own text.
pub fn build_prompt(
  stem: [Wording],
  earlier: [PartText],
  part: PartText,
  steps: [Step],
) -> List<Wording> {
  own = part.givens + [part.ask]
  var shown = Set.of(names_in(stem) + names_in(own))
  if shown.has(part.answer.name) { fail invalid("the question shows its own answer") }

  var recaps = List.filled(earlier.size, Recap.nothing)
  var needs = part.answer.formula.readings(is_seen: part.answer.places is none)
  var done = Set<Reading>()
  while needs.pop() is some(need) {
    if shown.has(need.name) or not done.add(need) { continue }
    if find_source(need.name, earlier) is some((at, recap)) {
      recaps[at] = recap
      shown.extend(names_in(earlier[at].recap(recap)))
    } else {
      needs.append(inputs(need, steps))
    }
  }

  var prompt = copy stem
  for at, recap in recaps { prompt.append(earlier[at].recap(recap)) }
  prompt + own
}

// Finds an earlier part that shows this value, without giving away its answer if that can be done.
fn find_source(name: Text, earlier: [PartText]) -> (Int, Recap)? {
  for recap in [Recap.givens, Recap.givens_and_answer] {
    if earlier.find_where(part => names_in(part.recap(recap)).has(name)) is some(at) {
      return (at, recap)
    }
  }

  none
}

// What a student needs in order to work out a value that isn't shown.
fn inputs(need: Reading, steps: [Step]) -> List<Reading> {
  definition = find_definition(need.name, steps)
    else fail invalid("the answer depends on '{need.name}', which the question doesn't show")

  // A student can't know about a rounding that's neither in the question nor in its choices.
  if definition.places is not none and not need.is_quoted {
    fail invalid("the answer depends on '{need.name}', which is rounded but isn't shown")
  }

  definition.formula.readings(is_seen: need.is_quoted and definition.places is none)
}

// Returns none for a name that's drawn.
fn find_definition(name: Str, steps: [Step]) -> Definition? {
  for step in steps {
    if step.action is :define(definition) and definition.name == name { return definition }
  }

  none
}
