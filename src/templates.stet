// A template, as the bank's reader leaves it once it has been checked.
import ./draws { Draw }
import ./formulas { Formula }
import ./grading { Percent }
import ./long_way { LongWay }
import ./numbers { Places }
import ./wordings { Wording }

pub type Count = Int where it >= 1

// The steps run in order, once for each version, and give the values that all its parts share.
pub data Template { name: Text, versions: Count, steps: List<Step>, parts: List<Part> }

pub data Step { line: Int, action: Action }

pub type Action = draw(Text, Draw) | define(Definition) | condition(Formula)

// With `places`, the name stands for the rounded digits everywhere, in formulas as well as in text.
pub data Definition { name: Text, formula: Formula, places: Places? }

// One fixed question of each version. An answer with no places is in words.
pub data Part {
  line: Int,  // of its answer
  prompt: List<Wording>,
  answer: Definition,
  tolerance: Percent,
  has_choices: Bool,
  choice_count: ChoiceCount?,  // without one, every mistake is a choice
  mistakes: List<MistakeFormula>,
  long_way: LongWay,
}

// How many choices a question offers, including the right one.
pub data ChoiceCount { line: Int, total: Int } where total >= 2

pub data MistakeFormula { line: Int, label: Text, formula: Formula }

// The number of options for each pick that a version needs.
pub fn Template.option_counts(self) -> List<Int> {
  @steps.flat_map(step => if step.action is :draw(_, draw) { draw.option_counts() } else { [] })
}

pub fn Template.drawn_names(self) -> List<Text> {
  @steps.filter_map(step => if step.action is :draw(name, _) { name } else { none })
}

pub fn Template.answer_names(self) -> List<Text> { @parts.map(part => part.answer.name) }
