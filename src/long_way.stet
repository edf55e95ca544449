// A question may show a rounded value, and also all that it's worked out from. A student who takes
// the long way reworks every such value unrounded, including the steps between.
import ./formulas { Formula, as_items }
import ./numbers { Places, Undefined }
import ./templates { Definition, Step }
import ./values { Value, Values, Wording, look, names_in }

// What's reworked can differ between versions, since a prompt's words may have branches.
pub type LongWay {
  in_prompt: Set<Text>,
  in_parts_so_far: Set<Text>,     // the names that this part and the earlier ones show or ask for
  needed: Set<Text>,              // the names in the question's answer and mistakes
  rounded: Set<Text>,             // the names that stand for a rounded number or list
  definitions: List<Definition>,  // empty if no rounding could make a difference to them
}

pub fn LongWay.new(
  prompt: [Wording],
  parts_so_far: [Wording],
  formulas: [Formula],
  steps: [Step],
) -> LongWay {
  definitions =
    steps.filter_map(step => if step.action is :define(definition) { definition } else { none })
  needed = Set.of(formulas.flat_map(formula => sources(formula)))
  has_rounding =
    leading_to(needed, definitions, _ => true).any(definition => definition.places is not none)
  rounded = definitions.filter(definition => definition.places is not none)
  LongWay {
    in_prompt: Set.of(names_in(prompt)),
    in_parts_so_far: Set.of(names_in(parts_so_far)),
    needed,
    rounded: Set.of(rounded.map(definition => copy definition.name)),
    definitions: if has_rounding { definitions } else { [] },
  }
}

fn sources(formula: Formula) -> List<Text> { formula.readings().map(reading => reading.name) }

// The definitions that a student works out afresh, in order, on the way to these names.
fn leading_to(
  names: Set<Text>,
  definitions: [Definition],
  is_reworked: fn(Text) -> Bool,
) -> List<read Definition> {
  var needed = copy names, found = List<read Definition>()
  for definition in reverse definitions {
    if needed.has(definition.name) and is_reworked(definition.name) {
      needed.extend(sources(definition.formula))
      found.push(definition)
    }
  }

  found.reversed()
}

// Words that are shown may quote other values, which shows those too.
fn LongWay.with_quoted(self, names: Set<Text>, displayed: Values) -> Set<Text> {
  var shown = copy names
  for definition in reverse @definitions {
    if shown.has(definition.name) and definition.places is none {
      shown.extend(definition.formula.shown_names(displayed))
    }
  }

  shown
}

// A list that's shown with no rounding of its own is another name for one that's drawn or rounded.
// Returns which one. The student can see that, so the long way never takes another branch.
fn LongWay.aliases(self, shown: Set<Text>, displayed: Values) -> Map<Text, Text> {
  var aliases = Map<Text, Text>()
  for definition in @definitions {
    name = definition.name
    if definition.places is none and shown.has(name) and displayed.get(name) is some(:list(_)) {
      [original] = definition.formula.shown_names(displayed) else panic("it only picks a list")
      aliases[name] = original
    }
  }

  aliases
}

// The names whose values may differ if a student reworks those of `chosen` that are rounded.
fn changed_names(
  definitions: [Definition],
  shown: Set<Text>,
  aliases: Map<Text, Text>,
  chosen: Set<Text>,
) -> Set<Text> {
  var workable = Set<Text>()
  for definition in definitions {
    if sources(definition.formula).all(name => shown.has(name) or workable.has(name)) {
      workable.add(definition.name)
    }
  }

  // The chosen values whose sources are shown, and the hidden steps that lead to them.
  var redone = Set<Text>()
  for definition in reverse definitions {
    name = definition.name
    if definition.places is not none and chosen.has(name) and workable.has(name) {
      redone.add(name)
    }

    if redone.has(name) {
      redone.extend(sources(definition.formula).filter(source => not shown.has(source)))
    }
  }

  // Those lose their rounding, and so do their aliases and the hidden steps that follow from them.
  var changed = Set<Text>()
  for definition in definitions {
    name = definition.name
    is_rounded = definition.places is not none
    follows = if aliases.get(name) is some(original) {
      changed.has(original)
    } else {
      not shown.has(name) and sources(definition.formula).any(source => changed.has(source))
    }

    if (is_rounded and redone.has(name)) or (follows and (workable.has(name) or not is_rounded)) {
      changed.add(name)
    }
  }

  changed
}

pub data TooLong {}

// Returns none if a formula has no value the long way, so that it counts only as displayed. One
// that's just too long for this program still has a value for a student, and can't be ignored.
pub fn attempt<T>(work: fn() -> T fails Undefined) -> T? {
  work() catch why {
    if why is :too_large { fail TooLong {} }
    return none
  }
}

// Which digits stand for a reworked number among words: those that the version displays, or those
// that the student would round it to.
pub type Digits = as_displayed | rounded_afresh

// A version's values as the long way has them, or none if they're just the displayed ones.
pub fn LongWay.values(self, displayed: Values, digits: Digits = :as_displayed) -> Values? {
  if @definitions.is_empty() { return none }

  shown = @with_quoted(@in_prompt, displayed)
  @rework_all(displayed, shown, shown, digits)
}

// A mistake may read rounded values that aren't in its own prompt. A student can work those out
// unrounded, with the shown values as displayed or the long way. That may be all of them, or just
// the ones that the parts so far have shown or asked for. Returns the values for each way that
// matters.
pub fn LongWay.unseen_ways(
  self,
  displayed: Values,
  digits: Digits = :as_displayed,
) -> List<Values> {
  if @definitions.is_empty() { return [] }

  shown = @with_quoted(@in_prompt, displayed)
  unseen = @rounded.difference(shown)
  met_so_far = unseen.intersection(@with_quoted(@in_parts_so_far, displayed))
  ways = @ways_without(met_so_far, shown, displayed, digits)
  if met_so_far == unseen { ways } else { ways + @ways_without(unseen, shown, displayed, digits) }
}

// What a rounded number or list comes to each way, before it's rounded.
pub data Move { displayed: Value, long_way: Value, places: Places }

// How the long way moves each value that these words quote, directly or through other words.
pub fn LongWay.moves(self, words: Formula, displayed: Values) -> List<Move> {
  if not words.readings(is_seen: true).any(reading => reading.is_quoted) { return [] }

  reworked = @values(displayed) else return []
  var quoted = @quoted_names(words, displayed, displayed)

  // The long way may come to the same words by another branch, as when two numbers are shown alike.
  if attempt(() => look(words.text(reworked)) == look(words.text(displayed))) == true {
    quoted.add_all(@quoted_names(words, displayed, reworked))
  }

  var moves = List<Move>()
  for definition in @definitions {
    Definition { name, formula, places: some(places) } = definition else continue
    long_way = reworked.get(name) else panic("every definition has a value")
    if quoted.has(name) and long_way is :reworked(_, _) | :reworked_list(_, _) {
      exact = formula.evaluate(displayed) catch _ { panic("every definition has a value") }
      moves.push(Move { displayed: exact, long_way, places })
    }
  }

  moves
}

// `way` decides the branches, but not for what the prompt shows. Words there are never reworked, so
// nothing in them can move, and a list keeps its pick.
fn LongWay.quoted_names(self, words: Formula, displayed: Values, way: Values) -> Set<Text> {
  shown = @with_quoted(@in_prompt, displayed)
  aliases = @aliases(shown, displayed)
  var quoted = Set.of(words.shown_names(way))
  for definition in reverse @definitions {
    Definition { name, formula, places } = definition
    if not quoted.has(name) or places is not none { continue }

    if aliases.get(name) is some(original) {
      quoted.add(original)
    } else if not shown.has(name) and attempt(() => formula.evaluate(way)) is not none {
      quoted.extend(formula.shown_names(way))
    }
  }

  quoted
}

fn LongWay.ways_without(
  self,
  unseen: Set<Text>,
  shown: Set<Text>,
  displayed: Values,
  digits: Digits,
) -> List<Values> {
  first = @rework_all(displayed, shown, unseen, digits) else return []
  second = @rework_all(displayed, shown, unseen.union(shown), digits)
  [first, second else panic("it reworks all that the first does")]
}

fn LongWay.rework_all(
  self,
  displayed: Values,
  shown: Set<Text>,
  chosen: Set<Text>,
  digits: Digits,
) -> Values? {
  aliases = @aliases(shown, displayed)
  changed = changed_names(@definitions, shown, aliases, chosen)
  reworked = leading_to(@needed, @definitions, name => changed.has(name))
  if reworked.is_empty() { return none }

  var values = copy displayed
  for definition in reworked {
    if aliases.get(definition.name) is some(original) {
      values[definition.name] = values.get(original) else panic("every definition has a value")
    } else if attempt(() => rework(definition, values, digits)) is some(value) {
      values[definition.name] = value
    }
  }

  values
}

fn rework(definition: Definition, values: Values, digits: Digits) -> Value {
  exact = definition.formula.evaluate(values)
  places = definition.places else return exact
  among_words = match digits {
    :as_displayed => values.get(definition.name) else panic("every definition has a value")
    :rounded_afresh => formulas.rounded(exact, places)
  }

  match among_words {
    :decimal(shown) => :reworked(Frozen.of(exact), shown)
    :list(shown) => :reworked_list(as_items(exact), shown)
    else => panic("it hasn't been reworked yet")
  }
}
