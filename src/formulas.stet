// Formulas and how they're worked out. The parser has checked their names and kinds, so the only
// way for one to fail is to have no value, as when it divides by zero.
import ./functions { Fit, Function, Sample }
import ./looks { look }
import ./numbers { Fraction, Undefined, max_bits, order_of }
import ./pairing { pair_up }
import ./precision { Precision, without_root_error }
import ./terms { can_be_added }
import ./values { Value, Values }
import ./version_rules { is_rounded }
import ./wordings { Wording }

pub type Formula =
  | constant(Fraction)
  | words(Wording)
  | name(Text)
  | negative(Formula)
  | arithmetic(Arithmetic, Formula, Formula)
  | comparison(Comparison, Formula, Formula)
  | opposite(Formula)
  | both(Formula, Formula)
  | either(Formula, Formula)
  | conditional(Formula, Formula, Formula)
  | call(Function, List<Formula>)
  | fit(Fit, Formula, Formula)
  | list(List<Formula>)
  | sorted(Formula)
  | item(list: Formula, position: Formula)

pub type Arithmetic = add | subtract | multiply | divide | power

// The longer symbols are first, since the parser tries them in order.
pub table Comparison | symbol: Str | if_less: Bool | if_equal: Bool | if_greater: Bool {
  at_most            | "<="        | true          | true           | false
  at_least           | ">="        | false         | true           | true
  unequal            | "!="        | true          | false          | true
  less               | "<"         | true          | false          | false
  greater            | ">"         | false         | false          | true
  equal              | "="         | false         | true           | false
}

// One use of a name. A quoted one is there to be seen among words, and isn't calculated with.
pub data Reading { name: Text, is_quoted: Bool }

// The names that this formula reads, in any branch. They're only quoted if its value `is_seen`, so
// words that are just compared quote nothing.
pub fn Formula.readings(self, is_seen: Bool = false) -> List<Reading> {
  match self {
    :constant(_) => []
    :words(wording) => wording.names().map(name => Reading { name, is_quoted: is_seen })
    :name(name) => [Reading { name, is_quoted: is_seen }]
    :negative(a) | :opposite(a) | :sorted(a) => a.readings()
    :arithmetic(_, a, b) | :comparison(_, a, b) | :both(a, b) | :either(a, b) =>
      a.readings() + b.readings()
    :fit(_, a, b) | :item(a, b) => a.readings() + b.readings()
    :conditional(condition, a, b) =>
      condition.readings() + a.readings(is_seen) + b.readings(is_seen)
    :call(_, items) | :list(items) => items.flat_map(item => item.readings())
  }
}

// The names that this formula is worked out from, in any branch.
pub fn Formula.sources(self) -> List<Text> { @readings().map(reading => reading.name) }

// The names that a student gets to see if this formula's value is shown. It has to have a value.
pub fn Formula.shown_names(self, values: Values) -> List<Text> {
  match self {
    :words(wording) => wording.names()
    :name(name) => [name]
    :conditional(condition, a, b) => {
      is_true = condition.is_true(values) catch _ { panic("a formula with a value took a branch") }
      if is_true { a.shown_names(values) } else { b.shown_names(values) }
    }
    else => []
  }
}

pub fn Formula.evaluate(self, values: Values) -> Value fails Undefined {
  match self {
    :constant(number) => :number(number)
    :words(wording) => :words(wording.fill(values))
    :name(name) => values.get(name) else panic("the name was in scope")
    :negative(a) => value_by_value([a.evaluate(values)], row => negated(row[0]))
    :arithmetic(operation, a, b) => {
      operands = [a.evaluate(values), b.evaluate(values)]
      value_by_value(operands, row => operation.apply(row[0], row[1]))
    }
    :comparison(comparison, a, b) =>
      :truth(comparison.holds(a.evaluate(values), b.evaluate(values)))
    :opposite(a) => :truth(not a.is_true(values))
    :both(a, b) => :truth(a.is_true(values) and b.is_true(values))
    :either(a, b) => :truth(a.is_true(values) or b.is_true(values))
    :conditional(condition, a, b) => {
      if condition.is_true(values) { a.evaluate(values) } else { b.evaluate(values) }
    }
    :call(function, formulas) => {
      arguments = formulas.map(formula => formula.evaluate(values))
      if function.arity is none { return call(function, arguments) }
      value_by_value(arguments, row => call(function, row))
    }
    :fit(fit, xs, ys) => fitted(fit, as_sample(xs.evaluate(values)), as_sample(ys.evaluate(values)))
    :list(items) => :unrounded_list(items.map(item => item.evaluate(values)))
    :sorted(list) => {
      items = as_items(list.evaluate(values))
      :unrounded_list(order_of(items.map(item => as_number(item))).map(at => copy items[at]))
    }
    :item(list, position) =>
      item_at(as_items(list.evaluate(values)), as_number(position.evaluate(values)))
  }
}

pub fn Formula.number(self, values: Values) -> Fraction fails Undefined {
  as_number(@evaluate(values))
}

pub fn Formula.is_true(self, values: Values) -> Bool fails Undefined {
  :truth(truth) = @evaluate(values) else panic("the parser checked for a comparison")
  truth
}

pub fn Formula.text(self, values: Values) -> Text {
  :words(text) = @evaluate(values) else panic("the parser checked for words")
  text
}

pub fn as_number(value: Value) -> Fraction {
  match value {
    :number(number) | :rooted(number) => number
    :reworked(unrounded, _) => as_number(unrounded)
    :decimal(shown) => shown.fraction()
    :list(_) | :unrounded_list(_) | :reworked_list(_, _) | :words(_) | :truth(_) =>
      panic("the parser checked for a number")
  }
}

pub fn as_numbers(value: Value) -> List<Fraction> {
  // A formula gets just the digits that a list shows, in the same order.
  claim if value is :list(shown) {
    result.size == shown.size
      and every i, item in shown { result[i].equals(item.units.value(), 10.power(item.places)) }
  }

  claim if value is :unrounded_list(items) | :reworked_list(items, _) {
    result.size == items.size and every i, item in items { result[i] == as_number(item) }
  }

  match value {
    :list(items) => items.map(item => item.fraction())
    :unrounded_list(items) | :reworked_list(items, _) => items.map(item => as_number(item))
    else => [as_number(value)]
  }
}

// Rounds a number, or every value of a list.
pub fn rounded(value: Value, places: Size) -> Value {
  claim is_rounded(result, value, places)

  if not value.is_list() { return :decimal(as_number(value).round(places)) }
  :list(as_numbers(value).map(number => number.round(places)))
}

// Each value that was worked out can lengthen a total's denominator. Without this, a slip such as
// sum(1 / sqrt(xs)) could take hours to come to a number that's too long.
fn check_can_add(value: Value) {
  is_worked_out = value is :unrounded_list(_) | :reworked_list(_, _)
  if is_worked_out and not can_be_added(as_numbers(value)) { fail Undefined.too_large }
}

fn as_sample(list: Value) -> Sample {
  check_can_add(list)
  Sample { numbers: as_numbers(list), precision: precision_of(list) }
}

// Returns none if it isn't a list.
fn items_of(value: Value) -> List<Value>? {
  match value {
    :list(items) => items.map(item => Value.decimal(item))
    :unrounded_list(items) | :reworked_list(items, _) => items
    else => none
  }
}

pub fn as_items(value: Value) -> List<Value> {
  items_of(value) else panic("the parser checked for a list")
}

// Counts from 1. However far out of range a position is, it has no value and isn't just too long.
fn item_at(items: [Value], position: Fraction) -> Value {
  whole = position.to_int() catch _ { fail Undefined.outside_domain }
  if not (1 <= whole <= items.size) { fail Undefined.outside_domain }
  items[whole - 1]
}

// What an operand gives to this position of a list that has `size` values, or none if it can't.
spec fn part_at(operand: Value, at: Int, size: Int) -> Value? {
  match operand {
    :list(items) => if items.size == size and 0 <= at < size { :decimal(items[at]) } else { none }
    :unrounded_list(items) | :reworked_list(items, _) => if items.size == size {
      items.get(at)
    } else {
      none
    }
    else => operand
  }
}

// Returns the single numbers that go together at each position.
fn rows_of(operands: [Value]) -> List<List<Value>> {
  require operands.any(operand => operand.is_list())

  // No value is dropped, repeated or moved.
  claim every operand in operands {
    if operand.is_list() { as_items(operand).size == result.size }
  }

  claim every at, row in result {
    row.size == operands.size
      and every i, operand in operands { part_at(operand, at, result.size) == row[i] }
  }

  size =
    as_items(operands.first_where(operand => operand.is_list()) else panic("it's required")).size
  pair_up(operands.map(operand => items_of(operand) else List.filled(size, operand)))
}

// `work` takes single numbers. Lists go first with first, and a number goes with all their values.
fn value_by_value(operands: [Value], work: fn([Value]) -> Value fails Undefined) -> Value {
  // Each value is what its row of single numbers comes to.
  claim if succeeds and operands.any(operand => operand.is_list()) {
    result is :unrounded_list(items)
      and items.size == rows_of(operands).size
      and every at, row in rows_of(operands) { work(row) returns item and items[at] == item }
  }

  if not operands.any(operand => operand.is_list()) { return work(operands) }
  :unrounded_list(rows_of(operands).map(row => work(row)))
}

pub fn precision_of(value: Value) -> Precision {
  match value {
    :rooted(_) => :rooted
    :reworked(unrounded, _) => precision_of(unrounded)
    :unrounded_list(items) | :reworked_list(items, _) => shared_precision(items)
    else => :unrooted
  }
}

fn shared_precision(values: [Value]) -> Precision {
  if values.any(value => precision_of(value) is :rooted) { :rooted } else { :unrooted }
}

fn computed(take number: Fraction, precision: Precision) -> Value {
  if number.bits() > max_bits { fail Undefined.too_large }
  match precision {
    :unrooted => :number(number)
    :rooted => :rooted(without_root_error(number))
  }
}

fn negated(value: Value) -> Value { computed(as_number(value).neg(), precision_of(value)) }

fn call(function: Function, arguments: [Value]) -> Value {
  if function.adds_up {
    for argument in arguments { check_can_add(argument) }
  }

  precision = shared_precision(arguments)
  number = function.apply(arguments.flat_map(argument => as_numbers(argument)), precision)
  computed(number, function.precision else precision)
}

fn fitted(fit: Fit, xs: Sample, ys: Sample) -> Value {
  computed(fit.apply(xs, ys), fit.precision else xs.precision.along_with(ys.precision))
}

fn Arithmetic.apply(self, a: Value, b: Value) -> Value {
  (x, y) = (as_number(a), as_number(b))
  is_root = self is :power and not y.is_whole()
  precision: Precision = if is_root { :rooted } else { precision_of(a).along_with(precision_of(b)) }
  number = match self {
    :add => precision.add(x, y)
    :subtract => precision.sub(x, y)
    :multiply => x.mul(y)
    :divide => x.div(y)
    :power => x.pow(y)
  }

  computed(number, precision)
}

fn Comparison.holds(self, a: Value, b: Value) -> Bool {
  if a is :words(left) and b is :words(right) {
    return if look(left) == look(right) { @if_equal } else { self == :unequal }
  }

  order = precision_of(a).along_with(precision_of(b)).sub(as_number(a), as_number(b)).sign()
  if order < 0 { @if_less } else if order == 0 { @if_equal } else { @if_greater }
}
