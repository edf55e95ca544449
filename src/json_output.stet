// Writes pools as JSON. Numbers are in quotes, so that no reader drops their zeros or rounds them.
import json { Json }
import ./choices { Choices }
import ./generator { Outcome }
import ./grading { Key }
import ./numbers { is_numeral, is_rounding_of }
import ./versions { Question, Version }

data Document is Json { seed: u64, pools: List<PoolEntry> }
data PoolEntry { template: Text, wanted: Int, versions: List<VersionEntry> }
data VersionEntry { id: Text, questions: List<QuestionEntry> }

type QuestionEntry = number(NumberEntry) | choice(ChoiceEntry)
QuestionEntry is Json { tag = :member("type") }

data NumberEntry {
  id: Text,
  prompt: Text,
  answer: Text,
  low: Text,
  high: Text,
  mistakes: List<MistakeEntry>,
}

data MistakeEntry { mistake: Text, value: Text }
data ChoiceEntry { id: Text, prompt: Text, choices: List<OptionEntry> }
data OptionEntry { text: Text, correct: Bool, mistake: Text? }

// Whether a JSON reader finds just these pools in the text, with each question's own marking.
pub spec fn lists(text: [u8], outcomes: [Outcome]) -> Bool {
  any document: Document {
    json.means(text, document)
      and document.pools.size == outcomes.size
      and every i, outcome in outcomes { document.pools[i].lists(outcome) }
  }
}

spec fn PoolEntry.lists(self, outcome: Outcome) -> Bool {
  @template == outcome.name
    and @wanted == outcome.wanted
    and @versions.size == outcome.pool.versions.size
    and every v, version in outcome.pool.versions { @versions[v].lists(version) }
}

spec fn VersionEntry.lists(self, version: Version) -> Bool {
  @questions.size == version.questions.size
    and every p, question in version.questions { @questions[p].states(question) }
}

spec fn QuestionEntry.states(self, question: Question) -> Bool {
  opaque

  match question.response {
    :number(key) => self is :number(entry) and entry.prompt == question.prompt and entry.states(key)
    :choice(choices) =>
      self is :choice(entry) and entry.prompt == question.prompt and entry.states(choices)
  }
}

spec fn NumberEntry.states(self, key: Key) -> Bool {
  is_numeral(@low, key.range.low.units.value(), key.range.low.places)
    and is_numeral(@high, key.range.high.units.value(), key.range.high.places)
    and is_rounding_of(@answer, key.answer.displayed, key.places)
    and @mistakes.size == key.mistakes.size
    and every i, mistake in key.mistakes {
      @mistakes[i].mistake == mistake.label
        and is_rounding_of(@mistakes[i].value, mistake.value.displayed, key.places)
    }
}

spec fn ChoiceEntry.states(self, choices: Choices) -> Bool {
  @choices.size == choices.items.size and every i, choice in choices.items {
    @choices[i].text == choice.text
      and @choices[i].correct == (choice.mistake is none)
      and @choices[i].mistake == choice.mistake
  }
}

pub fn write(outcomes: [Outcome], seed: u64) -> Text {
  claim lists(result, outcomes)

  json.pretty(json.encode(Document { seed, pools: outcomes.map(outcome => pool_entry(outcome)) }))
    + "\n"
}

fn pool_entry(outcome: Outcome) -> PoolEntry {
  claim result.lists(outcome)

  var versions = List<VersionEntry>()
  for v, version in outcome.pool.versions {
    var questions = List<QuestionEntry>()
    for p, question in version.questions {
      questions.push(question_entry(outcome.question_id(v, p), question))
    }

    versions.push(VersionEntry { id: outcome.version_id(v), questions })
  }

  PoolEntry { template: outcome.name, wanted: outcome.wanted, versions }
}

fn question_entry(id: Text, question: Question) -> QuestionEntry {
  claim result.states(question)

  match question.response {
    :number(key) => :number(NumberEntry {
      id,
      prompt: question.prompt,
      answer: key.answer.displayed.round(key.places).text(),
      low: key.range.low.text(),
      high: key.range.high.text(),
      mistakes: key.mistakes.map(mistake => {
        MistakeEntry {
          mistake: mistake.label,
          value: mistake.value.displayed.round(key.places).text(),
        }
      }),
    })
    :choice(choices) => :choice(ChoiceEntry {
      id,
      prompt: question.prompt,
      choices: choices.items.map(choice => {
        OptionEntry { text: choice.text, correct: choice.mistake is none, mistake: choice.mistake }
      }),
    })
  }
}
