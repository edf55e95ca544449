// Makes one version of a template, and sums up how it's marked or why it's rejected.
import ./helpers { template }
import ./rejections { Rejection }
import ./versions { Question, Version }

fn summary(question: Question) -> Text {
  match question.response {
    :number(key) => "{question.prompt} [{key.range.low}, {key.range.high}]"
    :choice(choices) => {
      marked =
        choices.items.map(choice => choice.text + if choice.mistake is none { "*" } else { "" })
      "{question.prompt} [{marked.sorted().join(" | ")}]"
    }
  }
}

// Each question with its range or choices, or why the version is rejected. A * marks a right
// choice.
pub fn outcome(body: Str, picks: [Int]) -> Text {
  version = Version(template(body), picks, 0) catch Rejection(e) { return "{e.line}: {e.reason}" }
  version.questions.map(question => summary(question)).join("\n\n")
}

// The last part's range or choices, or why the version is rejected. Each draw has one option.
pub fn marking(body: Str) -> Text {
  text = outcome(body, List.filled(template(body).option_counts().size, 0))
  text.cut_last('[').1?.trim_suffix("]") else text
}

// The wording of some rejections.
pub const too_far =
  "the long way's answer is too far from the displayed values' answer, so try showing more places"

pub const unseen = "would earn full marks without a rounding that its question doesn't show"
pub const strays = "could end up nearest to the right choice"
pub const rivals = "the long way's answer is at least as near to the mistake"
