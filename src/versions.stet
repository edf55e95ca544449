// Turns one draw of a template's values into fixed questions, or says why it can't be used.
import ./choices { Choices }
import ./grading { Key }
import ./long_way { TooLong }
import ./numbers { Places }
import ./numeric_choices { numeric_choices }
import ./numeric_keys { numeric_key }
import ./rejections { too_long }
import ./steps { work_out }
import ./templates { Part, Template }
import ./values { Values }
import ./version_rules as rules
import ./worded_choices { worded_choices }

pub data Question { prompt: Text, response: Response }

pub type Response = number(Key) | choice(Choices)

// `questions` has one for each of the template's parts.
pub type Version { pub readonly values: Values, pub readonly questions: List<Question> }

// `seed` decides the order of any choices.
pub fn Version.new(template: Template, picks: [Int], seed: u64) -> Version {
  claim if succeeds { rules.is_version_of(result, template) }

  // Every part is made from the same values.
  claim if succeeds {
    result.questions.size == template.parts.size and every i, part in template.parts {
      result.questions[i] == question(part, result.values, seed +% u64(i))
    }
  }

  values = work_out(template, picks)
  var questions = List<Question>()
  for i, part in template.parts {
    invariant questions.size == i

    questions.push(question(part, values, seed +% u64(i)))
  }

  Version { values, questions }
}

fn question(part: Part, values: Values, seed: u64) -> Question {
  claim if succeeds { rules.is_marked_by(result, part, values) }

  var prompt = part.prompt.map(wording => wording.fill(values)).join("\n")
  response = response_to(part, values, seed) catch TooLong {} { fail too_long(part) }
  if response is :number(key) { prompt.add("\n{rounding_instruction(key.places)}") }
  Question { prompt, response }
}

fn response_to(part: Part, values: Values, seed: u64) -> Response {
  places = part.answer.places else return :choice(worded_choices(part, values, seed))
  key = numeric_key(part, places, values)
  if part.has_choices { :choice(numeric_choices(part, key, values, seed)) } else { :number(key) }
}

fn rounding_instruction(places: Places) -> Text {
  if places == 0 { return "Give your answer as a whole number." }
  "Round your answer to {places.with_noun("decimal place", "decimal places")}."
}
