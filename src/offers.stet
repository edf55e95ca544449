// Decides which of a part's mistakes become choices, whether they're numbers or words.
import ./choices { Choices, WrongChoice, find_different }
import ./rejections { too_few_choices, unusable_choices }
import ./templates { Part }
import ./version_rules as rules

// Returns the positions of the mistakes that become choices. The others are spare, but a student
// can still make them, so they have to earn no marks either.
pub fn find_offered(part: Part, wrong: [WrongChoice]) -> List<Int> {
  claim if succeeds { rules.are_offered(result, wrong, part) }

  count = part.choice_count else return List.filled_by(wrong.size, at => at)
  offered = find_different(wrong, count.total - 1)
  if offered.size < count.total - 1 { fail too_few_choices(count) }
  offered
}

pub fn arrange(part: Part, right: Text, wrong: [WrongChoice], seed: u64) -> Choices {
  claim if succeeds { result.offers(right, wrong) }

  Choices(right, wrong, seed) catch unusable { fail unusable_choices(part, unusable) }
}
