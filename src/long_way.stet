// A question may show a rounded value, and also all that it's worked out from. A student who takes
// the long way reworks every such value unrounded, including the steps between.
import ./formulas { Formula, as_items }
import ./looks { look }
import ./numbers { Places, Undefined }
import ./templates { Definition, Step }
import ./values { Value, Values }
import ./views { View, shown_by }
import ./wordings { Wording, names_in }

// What's the same for every version of a question. What's reworked can differ between them, since a
// prompt's words may have branches, so each has its own View.
pub type LongWay {
  definitions: List<Definition>,
  in_prompt: Set<Text>,
  in_parts_so_far: Set<Text>,  // the names that this part and the earlier ones show or ask for
  needed: Set<Text>,           // the names in the question's answer and mistakes
  rounded: Set<Text>,          // the names that stand for a rounded number or list
  needs_rounded: Bool,         // whether a needed name is rounded, or comes from one that is
}

pub fn LongWay.new(
  prompt: [Wording],
  parts_so_far: [Wording],
  formulas: [Formula],
  steps: [Step],
) -> LongWay {
  definitions =
    steps.filter_map(step => if step.action is :define(definition) { definition } else { none })
  needed = Set.of(formulas.flat_map(formula => formula.sources()))
  needs_rounded =
    leading_to(needed, definitions, _ => true).any(definition => definition.places is not none)
  rounded = definitions.filter(definition => definition.places is not none)
  LongWay {
    definitions,
    in_prompt: Set.of(names_in(prompt)),
    in_parts_so_far: Set.of(names_in(parts_so_far)),
    needed,
    rounded: Set.of(rounded.map(definition => copy definition.name)),
    needs_rounded,
  }
}

// Returns none if no rounding could make a difference to the answer or a mistake.
fn LongWay.view(self, displayed: Values) -> View? {
  if @needs_rounded { View(@definitions, @in_prompt, displayed) } else { none }
}

// Which digits stand for a reworked number among words: those that the version displays, or those
// that the student would round it to.
pub type Digits = as_displayed | rounded_afresh

// A version's values as the long way has them, or none if they're just the displayed ones.
pub fn LongWay.values(self, displayed: Values, digits: Digits = :as_displayed) -> Values? {
  view = try @view(displayed)
  @rework_all(view, view.shown, digits)
}

// A mistake may read rounded values that aren't in its own prompt. A student can work those out
// unrounded, with the shown values as displayed or the long way. That may be all of them, or just
// the ones that the parts so far have shown or asked for. Returns the values for each way that
// matters.
pub fn LongWay.unseen_ways(
  self,
  displayed: Values,
  digits: Digits = :as_displayed,
) -> List<Values> {
  view = @view(displayed) else return []
  unseen = @rounded.difference(view.shown)
  met_so_far = unseen.intersection(shown_by(@in_parts_so_far, @definitions, displayed))
  ways = @ways_without(view, met_so_far, digits)
  if met_so_far == unseen { ways } else { ways + @ways_without(view, unseen, digits) }
}

// The values without these roundings, first with the shown values as displayed, and then reworked.
fn LongWay.ways_without(self, view: View, unseen: Set<Text>, digits: Digits) -> List<Values> {
  first = @rework_all(view, unseen, digits) else return []
  second = @rework_all(view, unseen.union(view.shown), digits)
  [first, second else panic("it reworks all that the first does")]
}

// What a rounded number or list comes to each way, before it's rounded.
pub data Move { displayed: Value, long_way: Value, places: Places }

// How the long way moves each value that these words quote, directly or through other words.
pub fn LongWay.moves(self, words: Formula, displayed: Values) -> List<Move> {
  if not words.readings(is_seen: true).any(reading => reading.is_quoted) { return [] }

  view = @view(displayed) else return []
  reworked = @rework_all(view, view.shown, :as_displayed) else return []
  var quoted = view.quoted_by(words, displayed)

  // The long way may come to the same words by another branch, as when two numbers are shown alike.
  if attempt(() => look(words.text(reworked)) == look(words.text(displayed))) == true {
    quoted.add_all(view.quoted_by(words, reworked))
  }

  var moves = List<Move>()
  for definition in @definitions {
    Definition { name, formula, places: some(places) } = definition else continue
    long_way = reworked.get(name) else panic("every definition has a value")
    if quoted.has(name) and long_way is :reworked(_, _) | :reworked_list(_, _) {
      exact = formula.evaluate(displayed) catch _ { panic("every definition has a value") }
      moves.push(Move { displayed: exact, long_way, places })
    }
  }

  moves
}

// The values for a student who sets out to rework these targets, or none if no needed one changes.
fn LongWay.rework_all(self, view: View, targets: Set<Text>, digits: Digits) -> Values? {
  changed = view.changed_by(targets)
  reworked = leading_to(@needed, @definitions, name => changed.has(name))
  if reworked.is_empty() { return none }

  var values = copy view.displayed
  for definition in reworked {
    if view.aliases.get(definition.name) is some(original) {
      values[definition.name] = values.get(original) else panic("every definition has a value")
    } else if attempt(() => rework(definition, values, digits)) is some(value) {
      values[definition.name] = value
    }
  }

  values
}

fn rework(definition: Definition, values: Values, digits: Digits) -> Value {
  exact = definition.formula.evaluate(values)
  places = definition.places else return exact
  among_words = match digits {
    :as_displayed => values.get(definition.name) else panic("every definition has a value")
    :rounded_afresh => formulas.rounded(exact, places)
  }

  match among_words {
    :decimal(shown) => :reworked(Frozen.of(exact), shown)
    :list(shown) => :reworked_list(as_items(exact), shown)
    else => panic("it hasn't been reworked yet")
  }
}

// The definitions that a student works out afresh, in order, on the way to these names.
fn leading_to(
  names: Set<Text>,
  definitions: [Definition],
  is_reworked: fn(Text) -> Bool,
) -> List<read Definition> {
  var needed = copy names, found = List<read Definition>()
  for definition in reverse definitions {
    if needed.has(definition.name) and is_reworked(definition.name) {
      needed.extend(definition.formula.sources())
      found.push(definition)
    }
  }

  found.reversed()
}

pub data TooLong {}

// Returns none if a formula has no value the long way, so that it counts only as displayed. One
// that's just too long for this program still has a value for a student, and can't be ignored.
pub fn attempt<T>(work: fn() -> T fails Undefined) -> T? {
  work() catch why {
    if why is :too_large { fail TooLong {} }
    return none
  }
}
