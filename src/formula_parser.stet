// Reads a formula, and checks its names and kinds, so that a slip is reported once with its line
// and not as thousands of rejected versions.
import scan { Scanner }
import ./bank_errors { Invalid, invalid }
import ./formulas { Arithmetic, Comparison, Formula }
import ./functions { Fit, Function }
import ./kinds { Kind, ListKind, Scope, kind_of, wrong_kind }
import ./pairing { common_size }
import ./tokens {
  eat_keyword, eat_name, keywords, number_characters, parse_number, parse_quoted, unexpected,
}
import ./wordings { Wording }

// A formula's kind is never :decimal, since only a definition can say how a number is shown.
pub data Parsed { formula: Formula, kind: Kind }

// A chain such as 1 + 1 + … is worked out by recursion, so a far longer one would run out of stack.
const max_formula_bytes = 10_000

// Reads as much of the input as makes a formula.
pub fn parse_formula(edit input: Scanner, scope: Scope) -> Parsed {
  if input.remaining() > max_formula_bytes { fail invalid("the formula is over 10,000 bytes long") }
  parse_or(edit input, scope) catch TooDeep {} { fail invalid("the formula is nested too deeply") }
}

pub fn Parsed.of_kind(take self, kind: Kind) -> Formula {
  if @kind != kind { fail wrong_kind(kind, @kind) }
  @formula
}

fn unrounded_list(size: Int?) -> Kind { :list(ListKind { size, can_be_shown: false }) }

// The sizes of the lists among these operands. The others have to be numbers.
fn list_sizes(operands: [Kind]) -> List<Int?> {
  var sizes = List<Int?>()
  for kind in operands {
    match kind {
      :list(list) => sizes.push(list.size)
      :number => {}
      :decimal | :words | :truth => fail wrong_kind(:number, kind)
    }
  }

  sizes
}

// What comes of working these operands value by value.
fn worked_kind(operands: [Kind]) -> Kind {
  sizes = list_sizes(operands)
  if sizes.is_empty() { :number } else { unrounded_list(common_size(sizes)) }
}

fn parse_or(edit input: Scanner, scope: Scope) -> Parsed fails Invalid | TooDeep {
  var left = parse_and(edit input, scope)
  while eat_keyword(edit input, "or") {
    right = parse_and(edit input, scope)
    left = Parsed { formula: :either(left.of_kind(:truth), right.of_kind(:truth)), kind: :truth }
  }

  left
}

fn parse_and(edit input: Scanner, scope: Scope) -> Parsed fails Invalid | TooDeep {
  var left = parse_not(edit input, scope)
  while eat_keyword(edit input, "and") {
    right = parse_not(edit input, scope)
    left = Parsed { formula: :both(left.of_kind(:truth), right.of_kind(:truth)), kind: :truth }
  }

  left
}

fn parse_not(edit input: Scanner, scope: Scope) -> Parsed fails Invalid | TooDeep {
  max_depth 200

  if not eat_keyword(edit input, "not") { return parse_comparison(edit input, scope) }
  Parsed { formula: :opposite(parse_not(edit input, scope).of_kind(:truth)), kind: :truth }
}

fn eat_comparison(edit input: Scanner) -> Comparison? {
  for comparison in Comparison.all {
    if input.eat_token(comparison.symbol) { return comparison }
  }

  none
}

// Comparisons chain, so a < b < c means a < b and b < c.
fn parse_comparison(edit input: Scanner, scope: Scope) -> Parsed fails Invalid | TooDeep {
  var left = parse_sum(edit input, scope), chain: Formula? = none
  while eat_comparison(edit input) is some(comparison) {
    right = parse_sum(edit input, scope)
    kind: Kind = if left.kind is :words and comparison is :equal | :unequal {
      :words
    } else {
      :number
    }

    link = Formula.comparison(comparison, left.of_kind(kind), (copy right).of_kind(kind))
    chain = if chain is some(earlier) { :both(earlier, link) } else { link }
    left = right
  }

  if chain is some(formula) { Parsed { formula, kind: :truth } } else { left }
}

fn combine(operation: Arithmetic, take left: Parsed, take right: Parsed) -> Parsed {
  kind = worked_kind([left.kind, right.kind])
  Parsed { formula: :arithmetic(operation, take left.formula, take right.formula), kind }
}

fn parse_sum(edit input: Scanner, scope: Scope) -> Parsed fails Invalid | TooDeep {
  var left = parse_product(edit input, scope)
  loop {
    if input.eat_token("+") {
      left = combine(:add, left, parse_product(edit input, scope))
    } else if input.eat_token("-") {
      left = combine(:subtract, left, parse_product(edit input, scope))
    } else {
      return left
    }
  }
}

fn parse_product(edit input: Scanner, scope: Scope) -> Parsed fails Invalid | TooDeep {
  var left = parse_power(edit input, scope)
  loop {
    if input.eat_token("*") {
      left = combine(:multiply, left, parse_power(edit input, scope))
    } else if input.eat_token("/") {
      left = combine(:divide, left, parse_power(edit input, scope))
    } else {
      return left
    }
  }
}

// As in a textbook, -2^2 is -4, and 2^3^2 is 2^9.
fn parse_power(edit input: Scanner, scope: Scope) -> Parsed fails Invalid | TooDeep {
  max_depth 200

  if input.eat_token("-") {
    Parsed { formula, kind } = parse_power(edit input, scope)
    return Parsed { formula: :negative(formula), kind: worked_kind([kind]) }
  }

  base = parse_operand(edit input, scope)
  if input.eat_token("^") { combine(:power, base, parse_power(edit input, scope)) } else { base }
}

fn parse_operand(edit input: Scanner, scope: Scope) -> Parsed fails Invalid | TooDeep {
  if input.eat_token("(") {
    inner = parse_or(edit input, scope)
    if not input.eat_token(")") { fail unexpected(input, "')'") }
    return inner
  }

  if input.eat_token("[") {
    items = parse_items(edit input, scope, "]").map(item => (copy item).of_kind(:number))
    return Parsed { kind: unrounded_list(items.size), formula: :list(items) }
  }

  if input.eat_token("\"") {
    return Parsed { formula: :words(Wording.parse(parse_quoted(edit input), scope)), kind: :words }
  }

  if input.skip_to_token() is some(next) and number_characters.has(next) {
    number = parse_number(edit input)
    if is_at_thousands_comma(input) { fail invalid(thousands_advice) }
    return Parsed { formula: :constant(number.fraction()), kind: :number }
  }

  start = input
  name = eat_name(edit input)
  if name.is_empty() or keywords.has(name) { fail unexpected(start, "a number, a name or '('") }
  if input.eat_token("(") { return call(name, parse_items(edit input, scope, ")")) }

  kind = kind_of(name, scope)
  Parsed { formula: :name(name), kind: if kind is :decimal { :number } else { kind } }
}

// After a number, this could be part of it or start the next, and a guess could give a wrong
// answer.
fn is_at_thousands_comma(input: Scanner) -> Bool {
  var ahead = input
  ahead.eat(",") and ahead.eat_chars_while(c => c.is_digit()).size == 3
}

const thousands_advice = "write a number with no commas, as in 1000, and put a space after a comma"
  + " between numbers, as in max(3, 100)"

// Reads one or more formulas with commas between them, and the bracket that closes them.
fn parse_items(edit input: Scanner, scope: Scope, closer: Str) -> List<Parsed>
    fails Invalid | TooDeep {
  var items: List<Parsed> = [parse_or(edit input, scope)]
  while input.eat_token(",") { items.push(parse_or(edit input, scope)) }
  if not input.eat_token(closer) { fail unexpected(input, "',' or '{closer}'") }
  items
}

fn call(name: Str, arguments: [Parsed]) -> Parsed {
  if name == "if" {
    [condition, a, b] = arguments else fail invalid("if takes a comparison and two results")
    formula = Formula.conditional((copy condition).of_kind(:truth), a.formula, b.formula)
    return Parsed { formula, kind: either_kind(a.kind, b.kind) }
  }

  if name == "sort" {
    [Parsed { formula, kind: :list(list) }] = arguments else fail invalid("sort takes one list")
    return Parsed { formula: :sorted(formula), kind: unrounded_list(list.size) }
  }

  if name == "at" {
    [Parsed { formula, kind: :list(_) }, Parsed { formula: position, kind: :number }] =
      arguments else fail invalid("at takes a list and a number")
    return Parsed { formula: :item(formula, position), kind: :number }
  }

  if Fit.from_name(name) is some(fit) {
    [Parsed { formula: xs, kind: :list(a) }, Parsed { formula: ys, kind: :list(b) }] =
      arguments else fail invalid("{name} takes two lists")
    _ = common_size([a.size, b.size])
    return Parsed { formula: :fit(fit, xs, ys), kind: :number }
  }

  function = Function.from_name(name) else fail invalid("there's no function named '{name}'")
  if function.arity is some(arity) and arguments.size != arity {
    fail invalid("{name} takes {arity.with_noun("number", "numbers")}")
  }

  formula = Formula.call(function, arguments.map(argument => argument.formula))
  kinds = arguments.map(argument => argument.kind)
  if function.arity is not none { return Parsed { formula, kind: worked_kind(kinds) } }

  _ = list_sizes(kinds)  // A summary pools its lists, so they may have any sizes.
  Parsed { formula, kind: :number }
}

// What's known of an `if`, whichever branch it takes.
fn either_kind(a: Kind, b: Kind) -> Kind {
  if a is :list(first) and b is :list(second) {
    size = if first.size == second.size { first.size } else { none }
    return :list(ListKind { size, can_be_shown: first.can_be_shown and second.can_be_shown })
  }

  if a != b { fail wrong_kind(a, b) }
  a
}
