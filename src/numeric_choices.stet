// Offers a numeric answer and its mistakes as choices, if only correct work is nearest to the right
// one.
import big { Integer }
import ./choices { Choices, WrongChoice }
import ./formulas { Formula }
import ./grading { Key, Mistake, Worked }
import ./long_way { attempt }
import ./numbers { Fraction }
import ./offers { arrange, find_offered }
import ./rejections { nears_right_choice, nears_wrong_choice }
import ./templates { Part }
import ./unseen_roundings { find_unfair }
import ./values { Values }
import ./version_rules as rules

// All the choices have the same places, so that the right one doesn't stand out.
pub fn numeric_choices(part: Part, key: Key, values: Values, seed: u64) -> Choices {
  claim if succeeds { rules.are_numeric_choices(result, key, part, values) }

  wrong = key.mistakes.map(mistake => {
    WrongChoice { text: mistake.value.displayed.round(key.places).text(), mistake: mistake.label }
  })

  offered = find_offered(part, wrong)
  right = key.answer.displayed.round(key.places).text()
  choices = arrange(part, right, offered.map(at => wrong[at]), seed)
  check_nearest(part, key, offered)
  check_nearest_unseen(part, key, offered, values)
  prove rules.is_fair_offer(rules.Offer { wrong, offered }, choices, key, part, values)
  choices
}

// A student rounds their result as the choices are rounded, and picks the nearest. A result from
// the displayed values is a choice itself unless it's spare, so only the rest can go astray.
fn check_nearest(part: Part, key: Key, offered: [Int]) {
  proved require every at in offered { 0 <= at < key.mistakes.size }
  claim succeeds == rules.picks_fairly(key, offered)

  if key.answer.long_way is some(long) and find_rival(key, offered, long) is some(rival) {
    fail nears_wrong_choice(part, rival.label)
  }

  for at, mistake in key.mistakes {
    if (not offered.has(at) and could_pick_right(key, offered, mistake.value.displayed))
        or (mistake.value.long_way is some(long) and could_pick_right(key, offered, long)) {
      fail nears_right_choice(part, mistake.label)
    }
  }
}

fn check_nearest_unseen(part: Part, key: Key, offered: [Int], values: Values) {
  claim if succeeds { rules.picks_wrong_unseen(key, offered, part, values) }

  ways = part.long_way.unseen_ways(values)
  unfair =
    find_unfair(part.mistakes, ways, (mistake, way) => nears_right(key, offered, mistake, way))
  if unfair is some(label) { fail nears_right_choice(part, label) }
}

fn nears_right(key: Key, offered: [Int], formula: Formula, values: Values) -> Bool {
  claim if succeeds and not result { rules.misses_right_choice(key, offered, formula, values) }

  attempt(() => formula.number(values)) is some(x) and could_pick_right(key, offered, x)
}

// Finds a mistake whose choice a student with this result could pick. A tie could go to either.
fn find_rival(key: Key, offered: [Int], x: Fraction) -> read Mistake? {
  claim (result is none) == rules.picks_right(key, offered, x)

  to_right = distance(key, x, key.answer)
  rival = offered.first_where(at => distance(key, x, key.mistakes[at].value).compare(to_right) <= 0)
  key.mistakes[try rival]
}

fn could_pick_right(key: Key, offered: [Int], x: Fraction) -> Bool {
  claim result == not rules.picks_wrong(key, offered, x)

  to_right = distance(key, x, key.answer)
  offered.all(at => to_right.compare(distance(key, x, key.mistakes[at].value)) <= 0)
}

fn distance(key: Key, x: Fraction, choice: Worked) -> Integer {
  claim result.value() == rules.distance(key, x, choice)

  x.round(key.places).units.sub(choice.displayed.round(key.places).units).abs()
}
