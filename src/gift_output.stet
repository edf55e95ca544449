// Writes pools in GIFT, the text format that Moodle and some other quiz systems import.
import ./choices { Choice }
import ./generator { Outcome }
import ./gift_rules as rules
import ./versions { Question, Response }

// A pool is a category. Each linked set has its own category inside that, so that a quiz which
// picks at random from a category never mixes the parts of different versions.
pub fn write(outcomes: [Outcome], seed: u64) -> Text {
  claim rules.lists(result, outcomes)

  var output = "// Made by quizpool with seed {seed}.\n"
  for o, outcome in outcomes {
    for v, version in outcome.pool.versions {
      // Writing a version keeps the earlier pools.
      invariant rules.lists(output, outcomes[..o])
      invariant every w in 0..v {
        every p, question in outcome.pool.versions[w].questions {
          rules.has_question(output, outcome.name, w, p, question)
        }
      }

      if version.questions.size > 1 {
        add(edit output, "\n$CATEGORY: {outcome.version_id(v)}\n")
      } else if v == 0 {
        add(edit output, "\n$CATEGORY: {outcome.name}\n")
      }

      for p, question in version.questions {
        // Writing a question keeps them too.
        invariant rules.lists(output, outcomes[..o])
        invariant every w in 0..v {
          every q, earlier in outcome.pool.versions[w].questions {
            rules.has_question(output, outcome.name, w, q, earlier)
          }
        }

        add(edit output, paragraph(outcome.question_id(v, p), question))
        prove rules.has_question(output, outcome.name, v, p, question)
      }
    }
  }

  output
}

// Text that's added leaves every earlier question as it was.
fn add(edit output: Text, more: Str) {
  claim output.contains(more)
  claim every name: Text, v: Int, p: Int, question: Question {
    if rules.has_question(old output, name, v, p, question) {
      rules.has_question(output, name, v, p, question)
    }
  }

  output.add(more)
}

fn paragraph(id: Text, question: Question) -> Text {
  claim rules.states(result, id, question)

  "\n::{id}::{plain(question.prompt)} {answers(question.response)}\n"
}

fn answers(response: Response) -> Text {
  claim rules.marks(result, response)

  match response {
    :number(key) => "\{#{key.range.low.text()}..{key.range.high.text()}\}"
    :choice(choices) => {
      lines = choices.items.map(choice => choice_line(choice))
      "\{\n{lines.join("")}\}"
    }
  }
}

fn choice_line(choice: Choice) -> Text {
  claim rules.offers(result, choice)

  mark = if choice.mistake is none { "=" } else { "~" }
  "  {mark}{plain(choice.text)}\n"
}

// The label stops "p < 0.05" from being read as HTML, and a choice such as "%50%" as a weight.
fn plain(text: Str) -> Text {
  claim rules.reads_as(result, text)

  var escaped = copy "[plain]".bytes
  for at, byte in text.bytes {
    invariant rules.reads_as(escaped, text.bytes[..at])

    spec done = escaped
    if byte is '~' | '=' | '#' | '{' | '}' | ':' | '\\' | '\n' { escaped.push('\\') }
    escaped.push(if byte == '\n' { 'n' } else { byte })
    proof rules.unescapes_in_pieces(done[7..], escaped[done.size..])
  }

  escaped.into_text() else panic("only ASCII was added")
}

expect plain(`H0: μ = {5} ~ #1 \n` + "\nnext") == `[plain]H0\: μ \= \{5\} \~ \#1 \\n\nnext`
