// Writes pools in GIFT, the text format that Moodle and some other quiz systems import.
import ./generator { Outcome }
import ./versions { Response }

// A pool is a category. Each linked set has its own category inside that, so that a quiz which
// picks at random from a category never mixes the parts of different versions.
pub fn write(outcomes: [Outcome], seed: u64) -> Text {
  var output = "// Made by quizpool with seed {seed}.\n"
  for outcome in outcomes {
    for v, version in outcome.pool.versions {
      if version.questions.size > 1 {
        output.add("\n$CATEGORY: {outcome.version_id(v)}\n")
      } else if v == 0 {
        output.add("\n$CATEGORY: {outcome.name}\n")
      }

      for p, question in version.questions {
        output.add(
          "\n::{outcome.question_id(v, p)}::{plain(question.prompt)} {answers(question.response)}\n"
        )
      }
    }
  }

  output
}

fn answers(response: Response) -> Text {
  match response {
    :number(key) => "\{#{key.range.low}..{key.range.high}\}"
    :choice(choices) => {
      lines = choices.items.map(choice => {
        mark = if choice.mistake is none { "=" } else { "~" }
        "  {mark}{plain(choice.text)}\n"
      })

      "\{\n{lines.join("")}\}"
    }
  }
}

// The label stops "p < 0.05" from being read as HTML, and a choice such as "%50%" as a weight.
fn plain(text: Str) -> Text {
  var escaped = "[plain]"
  for c in text.chars {
    if c is '~' | '=' | '#' | '{' | '}' | ':' | '\\' | '\n' { escaped.push('\\') }
    escaped.push_char(if c == '\n' { 'n' } else { c })
  }

  escaped
}

expect plain(`H0: μ = {5} ~ #1 \n` + "\nnext") == `[plain]H0\: μ \= \{5\} \~ \#1 \\n\nnext`
