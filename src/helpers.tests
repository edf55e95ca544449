import ./bank
import ./grading { Key }
import ./numbers { Fixed, Fraction }
import ./templates { Template }
import ./versions { Question, Version }

pub fn fixed(text: Str) -> Fixed { Fixed.read(text) else panic("that's a number") }

pub fn number(text: Str) -> Fraction { fixed(text).fraction() }

// Line 1 is the heading, so `body` starts at line 2.
pub fn template(body: Str) -> Template { bank.parse_bank("template: sample\n{body}")[0] }

// The last part's question. The others are left out, so that they can't reject the version.
pub fn last_question(body: Str, picks: [Int]) -> Question {
  whole = template(body)
  last = Template { ..whole, parts: [whole.parts[whole.parts.size - 1]] }
  Version(last, picks, 0).questions[0]
}

pub fn key_of(question: Question) -> Key {
  :number(key) = question.response else panic("its answer is typed")
  key
}

// Runs a check on each seed below the limit, and counts those for which it returns true. A check
// returns whether its drawn case reached the rule, since it would pass anyway if none did.
pub fn count_seeds<E>(limit: Size, check: fn(u64) -> Bool fails E) -> Int {
  List.filled_by(limit, seed => u64(seed)).count(seed => check(seed))
}
