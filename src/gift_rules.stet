// What a reader of GIFT makes of a question. These definitions are only for claims, and use none of
// the code that writes one.
import ./choices { Choice }
import ./generator { Outcome }
import ./numbers { is_numeral }
import ./versions { Question, Response }

// Whether the text has every question of these pools, each with its own id and marking.
pub spec fn lists(text: [u8], outcomes: [Outcome]) -> Bool {
  every outcome in outcomes {
    every v, version in outcome.pool.versions {
      every p, question in version.questions { has_question(text, outcome.name, v, p, question) }
    }
  }
}

pub spec fn has_question(text: [u8], name: Text, v: Int, p: Int, question: Question) -> Bool {
  opaque

  any paragraph: Text {
    text.contains(paragraph) and states(paragraph, "{name}/{v + 1}/{p + 1}", question)
  }
}

pub spec fn states(paragraph: [u8], id: [u8], question: Question) -> Bool {
  opaque

  any prompt: Text, answers: Text {
    paragraph == "\n::" + id + "::{prompt} {answers}\n"
      and reads_as(prompt, question.prompt)
      and marks(answers, question.response)
  }
}

pub spec fn marks(answers: [u8], response: Response) -> Bool {
  opaque

  match response {
    :number(key) => any low: Text, high: Text {
      answers == "\{#{low}..{high}\}"
        and is_numeral(low, key.range.low.units.value(), key.range.low.places)
        and is_numeral(high, key.range.high.units.value(), key.range.high.places)
    }
    :choice(choices) => any lines: List<Text> {
      answers == "\{\n" + lines.join("") + "\}"
        and lines.size == choices.items.size
        and every i, choice in choices.items { offers(lines[i], choice) }
    }
  }
}

// A right choice starts with = and a wrong one with ~.
pub spec fn offers(line: [u8], choice: Choice) -> Bool {
  opaque

  line.size >= 4
    and line[..2] == "  "
    and line[2] == (if choice.mistake is none { '=' } else { '~' })
    and reads_as(line[3..line.size - 1], choice.text)
    and line[line.size - 1] == '\n'
}

pub spec fn reads_as(written: [u8], text: [u8]) -> Bool {
  written.size >= 7 and written[..7] == "[plain]" and unescaped(written[7..]) == some(text)
}

// Returns none if the reader would take any of it for markup, or for the end of the line.
pub spec fn unescaped(written: [u8]) -> [u8]? {
  first = written.first() else return some([])
  if not is_markup(first) and first != '\n' { return some([first] + try unescaped(written[1..])) }
  if first != '\\' { return none }

  second = try written.get(1)
  if second == 'n' { return some(['\n'] + try unescaped(written[2..])) }
  if is_markup(second) { some([second] + try unescaped(written[2..])) } else { none }
}

spec fn is_markup(byte: u8) -> Bool { byte is '~' | '=' | '#' | '{' | '}' | ':' | '\\' }

pub proof fn unescapes_in_pieces(start: [u8], rest: [u8]) {
  claim if unescaped(start) is some(a) and unescaped(rest) is some(b) {
    unescaped(start + rest) == some(a + b)
  }

  if start.size > 0 { unescapes_in_pieces(start[1..], rest) }
  if start.size > 1 { unescapes_in_pieces(start[2..], rest) }
}
