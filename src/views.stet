// What a student can see in one version of a question, and which values they can work out from it.
import ./formulas { Formula }
import ./long_way { attempt }
import ./templates { Definition }
import ./values { Values }

pub type View {
  definitions: [Definition],
  pub readonly displayed: read Values,

  // The names in the prompt, and those that its words quote.
  pub readonly shown: Set<Text>,

  // A list that's shown with no rounding of its own is another name for one that's drawn or
  // rounded. The student can see which, so the long way never takes another branch.
  pub readonly aliases: Map<Text, Text>,

  // The names that can be worked out from those that are shown, in any number of steps.
  workable: Set<Text>,
}

pub fn View.new(definitions: [Definition], in_prompt: Set<Text>, displayed: Values) -> View {
  shown = shown_by(in_prompt, definitions, displayed)
  View {
    definitions,
    displayed,
    shown,
    aliases: find_aliases(definitions, shown, displayed),
    workable: find_workable(definitions, shown),
  }
}

// All that a text shows if it has these names.
pub fn shown_by(names: Set<Text>, definitions: [Definition], displayed: Values) -> Set<Text> {
  with_inner_names(names, definitions, definition => definition.formula.shown_names(displayed))
}

// All that a choice with these words quotes, where `way` decides the branches. It doesn't decide
// them for what the prompt shows: words there are never reworked, and a list keeps its pick.
pub fn View.quoted_by(self, words: Formula, way: Values) -> Set<Text> {
  with_inner_names(Set.of(words.shown_names(way)), @definitions, definition => {
    Definition { name, formula, .. } = definition
    if @aliases.get(name) is some(original) { return [original] }
    if @shown.has(name) or attempt(() => formula.evaluate(way)) is none { return [] }
    formula.shown_names(way)
  })
}

// A value with no rounding of its own is shown by showing others, as words show what they quote.
// Adds those others, to any depth.
fn with_inner_names<E>(
  take names: Set<Text>,
  definitions: [Definition],
  inner_names: fn(Definition) -> List<Text> fails E,
) -> Set<Text> {
  var found = names
  for definition in reverse definitions {
    if found.has(definition.name) and definition.places is none {
      found.extend(inner_names(definition))
    }
  }

  found
}

fn find_aliases(definitions: [Definition], shown: Set<Text>, displayed: Values) -> Map<Text, Text> {
  var aliases = Map<Text, Text>()
  for definition in definitions {
    name = definition.name
    if definition.places is none and shown.has(name) and displayed.get(name) is some(:list(_)) {
      [original] = definition.formula.shown_names(displayed) else panic("it only picks a list")
      aliases[name] = original
    }
  }

  aliases
}

fn find_workable(definitions: [Definition], shown: Set<Text>) -> Set<Text> {
  var workable = Set<Text>()
  for definition in definitions {
    if definition.formula.sources().all(name => shown.has(name) or workable.has(name)) {
      workable.add(definition.name)
    }
  }

  workable
}

// The names whose values may differ for a student who sets out to rework these targets. Besides the
// steps to them, those are their aliases and the hidden steps that follow from them.
pub fn View.changed_by(self, targets: Set<Text>) -> Set<Text> {
  steps = @steps_to(targets)
  var changed = Set<Text>()
  for definition in @definitions {
    name = definition.name
    is_changed = if definition.places is none {
      @follows_from(changed, definition)
    } else {
      steps.has(name) or (@workable.has(name) and @follows_from(changed, definition))
    }

    if is_changed { changed.add(name) }
  }

  changed
}

// The targets that are rounded and can be worked out, and the hidden steps that lead to them.
fn View.steps_to(self, targets: Set<Text>) -> Set<Text> {
  var steps = Set<Text>()
  for definition in reverse @definitions {
    name = definition.name
    if definition.places is not none and targets.has(name) and @workable.has(name) {
      steps.add(name)
    }

    if steps.has(name) {
      steps.extend(definition.formula.sources().filter(source => not @shown.has(source)))
    }
  }

  steps
}

// Whether this is an alias of a changed value, or a hidden step that reads one.
fn View.follows_from(self, changed: Set<Text>, definition: Definition) -> Bool {
  if @aliases.get(definition.name) is some(original) { return changed.has(original) }
  not @shown.has(definition.name) and definition.formula.sources().any(name => changed.has(name))
}
