// Every reason for rejecting a version, in the words of the report.
import ./choices { Choice, Unusable }
import ./numbers { Undefined }
import ./templates { ChoiceCount, Part }

// Why a version can't be used, and the line of the bank that's to blame.
pub data Rejection { line: Int, reason: Text }

fn at_answer(part: Part, reason: Text) -> Rejection { Rejection { line: part.line, reason } }

pub fn no_value(line: Int, why: Undefined) -> Rejection {
  Rejection { line, reason: "the formula has no value, as {why.message}" }
}

pub fn unmet_condition(line: Int) -> Rejection {
  Rejection { line, reason: "the condition isn't met" }
}

const duplicate_reason = "the question would be a duplicate"

pub fn duplicate(part: Part) -> Rejection { at_answer(part, duplicate_reason) }

pub fn Rejection.is_duplicate(self) -> Bool { @reason == duplicate_reason }

pub fn too_long(part: Part) -> Rejection {
  at_answer(part, "the long way needs a number that's too long to work with")
}

pub fn too_far_apart(part: Part) -> Rejection {
  reason = "the long way's answer is too far from the displayed values' answer"
  at_answer(part, "{reason}, so try showing more places")
}

pub fn different_answer(part: Part) -> Rejection {
  at_answer(part, "the long way leads to a different answer")
}

pub fn earns_marks(part: Part, label: Str) -> Rejection {
  at_answer(part, "the mistake '{label}' would earn full marks")
}

pub fn earns_marks_unseen(part: Part, label: Str) -> Rejection {
  reason = earns_marks(part, label).reason
  at_answer(part, "{reason} without a rounding that its question doesn't show")
}

pub fn nears_wrong_choice(part: Part, label: Str) -> Rejection {
  reason = "the long way's answer is at least as near to the mistake '{label}'"
  at_answer(part, "{reason} as to the right choice")
}

pub fn nears_right_choice(part: Part, label: Str) -> Rejection {
  at_answer(part, "the mistake '{label}' could end up nearest to the right choice")
}

pub fn too_few_choices(count: ChoiceCount) -> Rejection {
  reason = "too few mistakes read differently to fill {count.total.with_commas()} choices"
  Rejection { line: count.line, reason }
}

pub fn unusable_choices(part: Part, unusable: Unusable) -> Rejection {
  reason = match unusable {
    :blank(choice) => "{describe(choice)} is blank"
    :same(a, b) => "{[describe(a), describe(b)].sorted().join(" and ")} read the same"
  }

  at_answer(part, reason)
}

fn describe(choice: Choice) -> Text {
  if choice.mistake is some(label) { "the mistake '{label}'" } else { "the answer" }
}
