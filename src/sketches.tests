// Draws templates that have data sets, branches and quoted values, with each value shown in one of
// the places that it can be, or nowhere. Formulas are worked out here, with none of the program's
// code but its fractions.
import random { Rng }
import ./helpers { fixed, last_question, template }
import ./numbers { Fixed, Fraction, Undefined }
import ./templates { Template }
import ./versions { Question, Version }

pub type Sort = number | data_set | words | truth

// Value i is named v{i}.
pub type Term =
  | name(Int)
  | constant(Fixed)
  | quote(Text, List<Int>)
  | branch(Term, Term, Term)
  | apply(Operation, Term, Term)

pub table Operation | pattern: Str   | sort: Sort | left: Sort | right: Sort {
  plus              | "(A + B)"      | :number    | :number    | :number
  minus             | "(-B + A)"     | :number    | :number    | :number
  times             | "(A * B)"      | :number    | :number    | :number
  over              | "(A / B)"      | :number    | :number    | :number
  mean              | "mean(A, B)"   | :number    | :data_set  | :number
  largest           | "max(B, A)"    | :number    | :data_set  | :number
  second            | "at(A * B, 2)" | :number    | :data_set  | :number
  slope             | "slope(A, B)"  | :number    | :data_set  | :data_set
  written           | "[A, B]"       | :data_set  | :number    | :number
  each_over         | "(A / B)"      | :data_set  | :data_set  | :number
  each_minus        | "(-B + A)"     | :data_set  | :data_set  | :data_set
  sorted            | "sort(B / A)"  | :data_set  | :data_set  | :number
  above             | "(A > B)"      | :truth     | :number    | :number
  same              | "(A = B)"      | :truth     | :words     | :words
  both              | "(A and B)"    | :truth     | :truth     | :truth
  implies           | "(not A or B)" | :truth     | :truth     | :truth
}

// `text` is how it's shown, and `numbers` is what's calculated with.
pub data Result { text: Text = "", numbers: List<Fraction> = [], is_true: Bool = false }

pub fn Term.formula(self) -> Text {
  match self {
    :name(i) => "v{i}"
    :constant(number) => "({number})"
    :quote(start, quoted) => "\"{start}{quoted.map(i => " (\{v{i}\})").join("")}\""
    :branch(condition, a, b) => "if({condition.formula()}, {a.formula()}, {b.formula()})"
    :apply(operation, a, b) => operation.pattern.replace("A", a.formula()).replace("B", b.formula())
  }
}

pub fn Term.sources(self) -> List<Int> {
  match self {
    :name(i) => [i]
    :constant(_) => []
    :quote(_, quoted) => quoted
    :branch(condition, a, b) => condition.sources() + a.sources() + b.sources()
    :apply(_, a, b) => a.sources() + b.sources()
  }
}

pub fn Term.work(self, values: [Result]) -> Result fails Undefined {
  match self {
    :name(i) => values[i]
    :constant(number) => Result { numbers: [number.fraction()] }
    :quote(start, quoted) => Result {
      text: start + quoted.map(i => " ({values[i].text})").join(""),
    }
    :branch(condition, a, b) => if condition.work(values).is_true {
      a.work(values)
    } else {
      b.work(values)
    }
    :apply(:both, a, b) => Result { is_true: a.work(values).is_true and b.work(values).is_true }
    :apply(:implies, a, b) => Result {
      is_true: not a.work(values).is_true or b.work(values).is_true,
    }
    :apply(:same, a, b) => Result { is_true: a.work(values).text == b.work(values).text }
    :apply(:above, a, b) => Result {
      is_true: a.work(values).numbers[0].compare(b.work(values).numbers[0]) > 0,
    }
    :apply(operation, a, b) => Result {
      numbers: operation.calculate(a.work(values).numbers, b.work(values).numbers),
    }
  }
}

// Every data set here has two values.
fn Operation.calculate(self, xs: [Fraction], ys: [Fraction]) -> List<Fraction> {
  match self {
    :second => [xs[1].mul(ys[0])]
    :slope => [ys[1].sub(ys[0]).div(xs[1].sub(xs[0]))]
    :written => [xs[0], ys[0]]
    :each_over => [xs[0].div(ys[0]), xs[1].div(ys[0])]
    :each_minus => [xs[0].sub(ys[0]), xs[1].sub(ys[1])]
    :sorted => {
      (first, second) = (ys[0].div(xs[0]), ys[0].div(xs[1]))
      if first.compare(second) > 0 { [second, first] } else { [first, second] }
    }
    else => [@combine(xs, ys[0])]
  }
}

fn Operation.combine(self, xs: [Fraction], y: Fraction) -> Fraction {
  var result = y
  for x in xs {
    result = match self {
      :minus => x.sub(result)
      :times => x.mul(result)
      :over => x.div(result)
      :largest => if x.compare(result) > 0 { x } else { result }
      else => x.add(result)
    }
  }

  if self is :mean { result.div(Fraction.of_int(xs.size + 1)) } else { result }
}

// A value with no term is drawn.
pub data Entry { sort: Sort, term: Term? = none, places: Size? = none, can_be_shown: Bool = true }

pub data Sketch {
  rng: Rng,
  entries: List<Entry> = [],
  displayed: List<Result> = [],
  picks: List<Int> = [],
  text: Text = "",             // the template, as far as its last part's answer
  on_offer: Set<Int> = Set(),  // what the last part shows, or may restate
}

pub fn Sketch.new(seed: u64) -> Sketch {
  var sketch = Sketch { rng: random.new(seed) }
  for sort in [Sort.words, :data_set, :data_set, :number, :number, :number] {
    sketch.add_draw(sort)
  }

  in_stem = sketch.one_of([0, 4, 8])
  sketch.show("given", in_stem)
  sketch.text.add("part: opening\nanswer: 0 to 0 places\nrestate: \{opening\}\nask: Ready?\n")
  sketch.show("given", 3)

  // It starts with numbers, so that there's a rounding for the rest to work from or quote.
  for _ in 0..sketch.rng.between(1, 3) { sketch.add_definition(:number) }
  if sketch.rng.below(2) == 0 {
    for _ in 0..sketch.rng.between(1, 4) { sketch.add_definition(:data_set) }
  }

  favorite = sketch.one_of([Sort.number, :words])
  for _ in 0..sketch.rng.below(6) {
    sort = if sketch.rng.below(3) == 0 { sketch.one_of(Sort.all) } else { favorite }
    sketch.add_definition(sort)
  }

  sketch.text.add("part: last\n")
  in_ask = sketch.one_of([3, 6, 8])
  sketch.show("ask", in_ask)
  sketch
}

// How a prompt shows value i.
pub fn tag(i: Int, text: Str) -> Text { "<v{i}: {text}>" }

fn tags(shown: [Int]) -> Text { shown.map(i => tag(i, "\{v{i}\}")).join(" ") }

fn Sketch.show(edit self, keyword: Str, tenths: Int) {
  var shown = List<Int>()
  for i, entry in @entries {
    if entry.can_be_shown and @rng.below(10) < tenths { shown.push(i) }
  }

  @on_offer.extend(shown)
  @text.add("{keyword}: Take {tags(shown)}\n")
}

fn Sketch.add_draw(edit self, sort: Sort) {
  var options = List<Text>()
  for pick in 0..if sort is :data_set { 2 } else { 1 } {
    options.push(if sort is :words { "Yes" } else { "{@rng.between(1, 40)}" })
    @picks.push(pick)
  }

  text = options.join(", ")
  source = match sort {
    :words => "from \"{text}\""
    :data_set => "2 values from {text}"
    else => "from {text}"
  }

  @text.add("draw: v{@entries.size} {source}\n")
  @entries.push(Entry { sort })
  numbers = if sort is :words { [] } else { options.map(option => fixed(option).fraction()) }
  @displayed.push(Result { text, numbers })
}

fn Sketch.add_definition(edit self, sort: Sort) {
  i = @entries.size
  term = @term(sort)
  is_alias = sort is :data_set and @only_picks(term)
  is_rounded = sort is :number | :data_set and @rng.below(4) > if is_alias { 2 } else { 0 }
  places: Size? = if is_rounded { @rng.below(3) } else { none }
  entry = Entry { sort, term, places, can_be_shown: sort is :words or is_rounded or is_alias }
  definition = term.formula() + if places is some(kept) { " to {kept} places" } else { "" }
  sources = term.sources()
  is_part = (sort is :words or (sort is :number and is_rounded))
    and sources.all(source => @entries[source].can_be_shown)
    and @rng.below(3) == 0
  if is_part {
    // Only a part's givens and its restatement are ever repeated.
    @text.add("part: v{i}\n")
    @show("given", 2)
    @text.add("ask: {tags(sources)}?\nanswer: {definition}\nrestate: {tags([i])}\n")
    @text.add("mistake: other = {if sort is :words { `"Other"` } else { "0" }}\n")
    @on_offer.add(i)
  } else {
    @text.add("let: v{i} = {definition}\n")
  }

  result = term.work(@displayed)
  @displayed.push(if places is some(kept) { rounded(result, kept) } else { result })
  @entries.push(entry)
}

// Whether the term comes to a value that can be shown, whichever branch it takes.
fn Sketch.only_picks(self, term: Term) -> Bool {
  match term {
    :name(i) => @entries[i].can_be_shown
    :branch(_, a, b) => @only_picks(a) and @only_picks(b)
    else => false
  }
}

pub fn rounded(result: Result, places: Size) -> Result {
  shown = result.numbers.map(number => number.round(places))
  Result {
    text: shown.map(number => number.text()).join(", "),
    numbers: shown.map(number => number.fraction()),
  }
}

fn Sketch.one_of<T: Copy>(edit self, options: [T]) -> T { options[@rng.below(options.size)] }

// Later values are likelier, so that they make chains.
fn Sketch.pick(edit self, is_wanted: fn(Entry) -> Bool) -> Int? {
  wanted = List.filled_by(@entries.size, i => i).filter(i => is_wanted(@entries[i]))
  if wanted.is_empty() { return none }
  recent = wanted.last_items(@one_of([2, 4, wanted.size]))
  recent[@rng.below(recent.size)]
}

// Returns a formula that has a value from the displayed ones.
pub fn Sketch.term(edit self, sort: Sort) -> Term {
  loop {
    term = @any_term(sort, 2)
    _ = term.work(@displayed) catch _ { continue }
    return term
  }
}

fn Sketch.any_term(edit self, sort: Sort, depth: Int) -> Term {
  // A formula is seldom just a name, but most of its operands are.
  name_tenths = if sort is :words | :truth { 4 } else { [10, 8, 1][max(depth, 0)] }
  is_name = @rng.below(10) < name_tenths
  if is_name and @pick(entry => entry.sort == sort) is some(i) { return :name(i) }
  if depth > 0 and @rng.below(4) == 0 {
    condition = @any_term(:truth, depth - 1)
    a = @any_term(sort, depth - 1)
    return :branch(condition, a, @any_term(sort, depth - 1))
  }

  if sort is :words {
    var quoted = List<Int>()
    for _ in 0..@rng.below(3) {
      is_rounded = @rng.below(2) == 0
      if @pick(entry => entry.can_be_shown and is_rounded == (entry.places is not none))
          is some(i) {
        quoted.push(i)
      }
    }

    return :quote(@one_of(["Yes", "No"]), quoted)
  }

  if sort is :truth and (depth < 0 or @rng.below(2) == 0) { return @close_call() }
  operation = if sort is :number and @rng.below(5) < 2 {
    Operation.over
  } else {
    @one_of(Operation.all.filter(each => each.sort == sort))
  }

  left = @any_term(operation.left, depth - 1)
  :apply(operation, left, @any_term(operation.right, depth - 1))
}

// A comparison that the smallest change in a number may tip.
fn Sketch.close_call(edit self) -> Term {
  i = @pick(entry => entry.sort is :number) else panic("some are drawn")
  if @entries[i].can_be_shown and @rng.below(3) == 0 {
    return :apply(:same, :quote("Yes", [i]), :quote("Yes ({@displayed[i].text})", []))
  }

  line = Term.constant(@displayed[i].numbers[0].round(2))
  if @rng.below(2) == 0 { :apply(:above, :name(i), line) } else { :apply(:above, line, :name(i)) }
}

// Returns the last part's prompt, even if its version would be rejected.
pub fn Sketch.prompt(self, ending: Str) -> Text {
  whole = template(@text + ending)
  values = Version(Template { ..whole, parts: [] }, @picks, 0).values
  whole.parts[whole.parts.size - 1].prompt.map(wording => wording.fill(values)).join("\n")
}

pub fn Sketch.question(self, ending: Str) -> Question { last_question(@text + ending, @picks) }
