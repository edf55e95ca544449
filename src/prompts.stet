// Builds each part's prompt, so that it shows everything that its answer is worked out from.
import ./bank_errors { invalid }
import ./formulas { Reading }
import ./templates { Definition, Step }
import ./wordings { Wording, names_in }

// What the teacher wrote for one part. `restatement` is their own way to repeat it in later parts.
pub data PartText { givens: List<Wording>, ask: Wording, answer: Definition, restatement: Wording? }

pub fn PartText.wordings(self) -> List<Wording> { @recap(:answer) + [@ask] }

// How far an earlier part is repeated. Its givens stay together, and come with its question, since
// one sentence often leans on another.
type Recap = nothing | givens | question | answer

fn PartText.recap(self, recap: Recap) -> List<Wording> {
  match recap {
    :nothing => []
    :givens => @givens
    :question => @givens + [@restatement else @ask.as_earlier()]
    :answer => @givens + [@restatement else @ask.as_earlier().with_answer(@answer.name)]
  }
}

// The prompt is the stem, then what's needed from earlier parts, and then the part's own text.
pub fn build_prompt(
  stem: [Wording],
  earlier: [PartText],
  part: PartText,
  steps: [Step],
) -> List<Wording> {
  own = part.givens + [part.ask]
  var shown = Set.of(names_in(stem) + names_in(own))
  if shown.has(part.answer.name) { fail invalid("the question shows its own answer") }

  // Answers go first, since restating one may show the other values too.
  missing = find_missing(part.answer, shown, earlier, steps)
  var recaps = List.filled(earlier.size, Recap.nothing)
  for source in missing.sorted_by(each => not is_earlier_answer(each.name, earlier)) {
    if shown.has(source.name) { continue }
    recaps[source.part] = source.recap
    shown.extend(names_in(earlier[source.part].recap(source.recap)))
  }

  var prompt = copy stem
  for at, recap in recaps { prompt.append(earlier[at].recap(recap)) }
  prompt + own
}

// An earlier part that shows a value, if that much of it is repeated.
data Source { name: Text, part: Int, recap: Recap }

// Finds each value that the answer needs from an earlier part.
fn find_missing(
  answer: Definition,
  shown: Set<Text>,
  earlier: [PartText],
  steps: [Step],
) -> List<Source> {
  var needs = answer.formula.readings(is_seen: answer.places is none)
  var done = Set<Reading>(), missing = List<Source>()
  while needs.pop() is some(need) {
    if shown.has(need.name) or not done.add(need) { continue }
    if find_source(need.name, earlier) is some(source) {
      missing.push(source)
    } else {
      needs.append(inputs(need, steps))
    }
  }

  missing
}

fn is_earlier_answer(name: Str, earlier: [PartText]) -> Bool {
  earlier.any(part => part.answer.name == name)
}

// Givens are tried first, as they repeat the least. An answer is only ever added for its own sake,
// because the marking doesn't allow for a student who works from one that the formula doesn't use.
fn find_source(name: Text, earlier: [PartText]) -> Source? {
  for recap in [Recap.givens, if is_earlier_answer(name, earlier) { :answer } else { :question }] {
    if earlier.find_where(part => names_in(part.recap(recap)).has(name)) is some(part) {
      return Source { name, part, recap }
    }
  }

  none
}

// What a student needs in order to work out a value that isn't shown.
fn inputs(need: Reading, steps: [Step]) -> List<Reading> {
  definition = find_definition(need.name, steps)
    else fail invalid("the answer depends on '{need.name}', which the question doesn't show")

  // A student can't know about a rounding that's neither in the question nor in its choices.
  if definition.places is not none and not need.is_quoted {
    fail invalid("the answer depends on '{need.name}', which is rounded but isn't shown")
  }

  definition.formula.readings(is_seen: need.is_quoted and definition.places is none)
}

// Returns none for a name that's drawn.
fn find_definition(name: Str, steps: [Step]) -> Definition? {
  for step in steps {
    if step.action is :define(definition) and definition.name == name { return definition }
  }

  none
}
