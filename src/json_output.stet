// Writes pools as JSON. Numbers are in quotes, so that no reader drops their zeros or rounds them.
import json { Json }
import ./generator { Outcome }
import ./versions { Question }

data Document is Json { seed: u64, pools: List<PoolEntry> }
data PoolEntry { template: Text, wanted: Int, versions: List<VersionEntry> }
data VersionEntry { id: Text, questions: List<QuestionEntry> }

type QuestionEntry = number(NumberEntry) | choice(ChoiceEntry)
QuestionEntry is Json { tag = :member("type") }

data NumberEntry {
  id: Text,
  prompt: Text,
  answer: Text,
  low: Text,
  high: Text,
  mistakes: List<MistakeEntry>,
}

data MistakeEntry { mistake: Text, value: Text }
data ChoiceEntry { id: Text, prompt: Text, choices: List<OptionEntry> }
data OptionEntry { text: Text, correct: Bool, mistake: Text? }

pub fn write(outcomes: [Outcome], seed: u64) -> Text {
  json.pretty(json.encode(Document { seed, pools: outcomes.map(outcome => pool_entry(outcome)) }))
    + "\n"
}

fn pool_entry(outcome: Outcome) -> PoolEntry {
  var versions = List<VersionEntry>()
  for v, version in outcome.pool.versions {
    var questions = List<QuestionEntry>()
    for p, question in version.questions {
      questions.push(question_entry(outcome.question_id(v, p), question))
    }

    versions.push(VersionEntry { id: outcome.version_id(v), questions })
  }

  PoolEntry { template: outcome.name, wanted: outcome.wanted, versions }
}

fn question_entry(id: Text, question: Question) -> QuestionEntry {
  match question.response {
    :number(key) => :number(NumberEntry {
      id,
      prompt: question.prompt,
      answer: key.answer.displayed.round(key.places).text(),
      low: key.range.low.text(),
      high: key.range.high.text(),
      mistakes: key.mistakes.map(mistake => {
        MistakeEntry {
          mistake: mistake.label,
          value: mistake.value.displayed.round(key.places).text(),
        }
      }),
    })
    :choice(choices) => :choice(ChoiceEntry {
      id,
      prompt: question.prompt,
      choices: choices.items.map(choice => {
        OptionEntry { text: choice.text, correct: choice.mistake is none, mistake: choice.mistake }
      }),
    })
  }
}
