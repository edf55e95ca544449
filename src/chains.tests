// Draws short chains of arithmetic, and sits their last questions as a student would, either way.
//
// students.tests has another model student, for the far richer templates of sketches.tests. This
// one is kept because it's small enough to check by eye, and shares no working with that one. It
// also tries the ends of each range, and a chain that fails is shrunk to a short one.
import ./helpers { key_of, last_question, number }
import ./numbers { Fraction, Undefined }
import ./rejections { Rejection }
import ./versions { Question }

type Number = Int where 1 <= it <= 40
type Few = Int where 0 <= it <= 2
type Operand = Int where 0 <= it <= 5

table Operator | symbol: Str {
  plus         | "+"
  times        | "*"
  over         | "/"
}

// An operand counts back through the values that it may use, so small ones make chains.
data Sum { left: Operand, operator: Operator, right: Operand }

type Role = working | hidden_let | shown_let | earlier_part
data Line { sum: Sum, role: Role, places: Few }
type Lines = List<Line> where it.size <= 4

data Chain {
  draws: [Number; 3],
  is_first_draw_hidden: Bool,
  first: Line,
  rest: Lines,
  answer: Sum,
  places: Few,
  mistake: Sum,
}

// Value i is named v{i}.
data Calculation { left: Int, operator: Operator, right: Int }

type Source = drawn(Int) | defined(Calculation, Few?)

// `start` is the template as far as its last part's question.
data Quiz { sources: List<Source>, start: Text, answer: Calculation, mistake: Calculation }

fn Sum.among(self, usable: [Int]) -> Calculation {
  left = usable[usable.size - 1 - @left % usable.size]
  right = usable[usable.size - 1 - (@right + 1) % usable.size]
  Calculation { left, operator: @operator, right }
}

fn Calculation.formula(self) -> Text { "v{@left} {@operator.symbol} v{@right}" }

fn show(values: [Int]) -> Text { values.map(i => "<v{i}> is \{v{i}\}.").join(" ") }

fn Chain.quiz(self) -> Quiz {
  var sources = List<Source>(), start = "part: opening\n"
  for i, value in @draws {
    sources.push(:drawn(value))
    start.add("draw: v{i} from {value}\n")
  }

  start.add("ask: Ready?\nanswer: 0 to 0 places\n")
  var shown: List<Int> = if @is_first_draw_hidden { [1, 2] } else { [0, 1, 2] }
  var showable: List<Int> = [0, 1, 2], usable = copy shown
  for line in [@first] + @rest {
    i = sources.size
    every_value = List.filled_by(i, at => at)
    calculation = line.sum.among(if line.role is :earlier_part { showable } else { every_value })
    formula = calculation.formula()
    sources.push(:defined(calculation, if line.role is :working { none } else { line.places }))
    start.add(match line.role {
      :working => "let: v{i} = {formula}\n"
      :hidden_let | :shown_let => "let: v{i} = {formula} to {line.places} places\n"
      :earlier_part => """
        part: v{i}
        ask: {show([calculation.left, calculation.right])}
        answer: {formula} to {line.places} places
        restate: {show([i])}

        """
    })

    if line.role is :shown_let { shown.push(i) }
    if line.role is not :working { showable.push(i) }
    if line.role is :shown_let | :earlier_part
        or (line.role is :working
          and usable.has(calculation.left)
          and usable.has(calculation.right)) {
      usable.push(i)
    }
  }

  start.add("part: last\nask: {show(shown)}\n")
  answer = @answer.among(usable)
  Quiz { sources, start, answer, mistake: @mistake.among(usable) }
}

// The last question, or none if it's rejected.
fn Quiz.question(self, ending: Str) -> Question? {
  last_question(@start + ending, [0, 0, 0]) catch Rejection(_) { return none }
}

// The last prompt, or none if a formula has no value. The long way can't move an answer of 0.
fn Quiz.prompt(self) -> Text? {
  @question("answer: 0 * ({@answer.formula()}) + {@needs()} to 0 places")?.prompt
}

// A student who knows how each value is defined, and learns which are shown from the prompt.
data Solver { sources: List<Source>, prompt: Text, goes_long_way: Bool }

fn Solver.can_get(self, i: Int) -> Bool { @prompt.contains("<v{i}>") or @can_rework(i) }

fn Solver.can_rework(self, i: Int) -> Bool {
  @sources[i] is :defined(calculation, _)
    and @can_get(calculation.left)
    and @can_get(calculation.right)
}

fn Solver.value(self, i: Int) -> Fraction fails Undefined {
  match @sources[i] {
    :drawn(value) => Fraction.of_int(value)
    :defined(calculation, places) => {
      if @goes_long_way and @can_rework(i) { return @work(calculation) }
      exact = Solver { ..self, goes_long_way: false }.work(calculation)
      if places is some(kept) { exact.round(kept).fraction() } else { exact }
    }
  }
}

fn Solver.work(self, calculation: Calculation) -> Fraction fails Undefined {
  (left, right) = (@value(calculation.left), @value(calculation.right))
  match calculation.operator {
    :plus => left.add(right)
    :times => left.mul(right)
    :over => left.div(right)
  }
}

// The result from the displayed values, and then the long way. Every value is positive until it's
// rounded, so the long way has a result if the displayed values do.
fn Quiz.results(self, prompt: Text, calculation: Calculation) -> List<Fraction> {
  [false, true].map(goes_long_way => {
    Solver { sources: @sources, prompt, goes_long_way }.work(calculation)
  })
}

// What a student might type.
fn responses(results: [Fraction], places: Few) -> List<Fraction> {
  results.flat_map(x => [x] + [0, 1, 2].map(extra => x.round(places + extra).fraction()))
}

fn is_above(a: Fraction, b: Fraction) -> Bool { a.compare(b) > 0 }

// Shows whatever the mistake reads, which a part wouldn't restate just for that.
fn Quiz.needs(self) -> Text { "0 * ({@mistake.formula()})" }

test "a number is marked fairly, whichever way a student works" (chain: Chain) {
  quiz = chain.quiz()
  ending = "answer: {quiz.answer.formula()} + {quiz.needs()} to {chain.places} places\n"
  prompt = quiz.prompt() else return
  answers = quiz.results(prompt, quiz.answer)
  gap = answers[1].sub(answers[0]).abs()
  is_too_far = is_above(gap, answers[0].mul(number("0.1")))
    and is_above(gap, number("0.1").pow(Fraction.of_int(chain.places)))
  made = quiz.question(ending)
  expect (made is none) == is_too_far

  key = key_of(made else return)
  (low, high) = (key.range.low.fraction(), key.range.high.fraction())

  right = responses(answers, chain.places)
  expect right.all(typed => not is_above(low, typed) and not is_above(typed, high))

  // There's no tolerance, so each end is a right response, rounded outward.
  expect right.any(typed => typed.round(chain.places + 2, :floor) == key.range.low)
  expect right.any(typed => typed.round(chain.places + 2, :ceiling) == key.range.high)

  // Besides the drawn mistake, try ones that just miss the answer.
  for (calculation, slip) in [(quiz.mistake, "0"), (quiz.answer, "0.1"), (quiz.answer, "-1")] {
    results = quiz.results(prompt, calculation).map(x => x.add(number(slip)))
    earns_marks = responses(results, chain.places)
      .any(typed => not is_above(low, typed) and not is_above(typed, high))
    mistake = "mistake: slip = {calculation.formula()} + {slip}"
    expect (quiz.question(ending + mistake) is none) == earns_marks
  }
}

test "an answer in words is marked fairly, whichever way a student works" (chain: Chain) {
  quiz = chain.quiz()
  prompt = quiz.prompt() else return
  answers = quiz.results(prompt, quiz.answer)
  mistakes = quiz.results(prompt, quiz.mistake)

  // The line is drawn close to one of the results, where the way of working matters most.
  for close in answers + mistakes {
    line = close.round(chain.places)
    right = answers.map(x => is_above(x, line.fraction()))
    wrong = mistakes.map(x => not is_above(x, line.fraction()))
    ending = """
      answer: if({quiz.answer.formula()} + {quiz.needs()} > {line}, "Yes", "No")
      mistake: reversed = if({quiz.mistake.formula()} > {line}, "No", "Yes")
      """
    is_fair = right[0] == right[1] and not wrong.has(right[0])
    expect (quiz.question(ending) is not none) == is_fair
  }
}
