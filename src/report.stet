// Tells the teacher how each template did, and why any came up short.
import ./generator { Outcome }

pub fn report(outcomes: [Outcome]) -> Text {
  var lines = outcomes.flat_map(outcome => describe(outcome))
  short = outcomes.filter_map(outcome => if outcome.is_short() { outcome.name } else { none })
  if not short.is_empty() { lines.push("Too few versions: {short.join(", ")}") }
  lines.join("\n")
}

fn describe(outcome: Outcome) -> List<Text> {
  wanted = outcome.wanted.with_noun("version", "versions")
  draws = outcome.tried.with_noun("draw", "draws")
  if not outcome.is_short() {
    return [
      "{outcome.name}: {wanted} ({outcome.rejections.values().sum().with_commas()} of {draws} rejected)",
    ]
  }

  effort = if outcome.tried_all {
    "which is every combination"
  } else {
    "and a higher --tries may find more"
  }

  hint = if outcome.lost_a_set_as_duplicate() { "; another seed may give more" } else { "" }
  heading = "{outcome.name}: only {outcome.pool.versions.size.with_commas()} of {wanted} from {draws}, {effort}{hint}"
  reasons = outcome.rejections.entry_list().sorted_by(entry => (-entry.value, entry.key.line))
  [heading] + reasons.map(
    entry => "  {entry.value.with_commas()} rejected at line {entry.key.line}: {entry.key.reason}"
  )
}
