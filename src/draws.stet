// The random values of a template. A draw is made of picks, each of which is the position of one
// of its options, so that a pool can count the combinations and go through them all.
import big { Integer }
import scan { Scanner }
import ./bank_errors { invalid }
import ./kinds { Kind, ListKind }
import ./numbers { Fixed, ten_to }
import ./tokens { eat_keyword, parse_number, parse_quoted, parse_whole, unexpected }
import ./values { Value }

// `length` is set if the draw is a list of numbers.
pub type Draw { options: Options, length: Length? }

type Length = Int where 1 <= it <= 10_000

type Options =
  | steps(first: Fixed, step: Integer, count: Int)
  | numbers(List<Fixed>)
  | words(List<Text>)

// Reads "from 1 to 9", "from 0.5 to 2 step 0.25", "from 90, 95, 99" or `from "a", "b"`. For a
// list, that comes after the likes of "6 values".
pub fn Draw.parse(edit input: Scanner) -> Draw {
  var length: Length? = none
  if input.skip_to_token() is some(next) and next.is_digit() {
    length = Length.of(parse_whole(edit input)) else fail invalid("a list has 1 to 10,000 values")
    if not eat_keyword(edit input, "values") { fail unexpected(input, "'values'") }
  }

  if not eat_keyword(edit input, "from") { fail unexpected(input, "'from'") }
  options = parse_options(edit input)
  if length is not none and options is :words(_) { fail invalid("a list can only hold numbers") }
  Draw { options, length }
}

fn parse_options(edit input: Scanner) -> Options {
  if input.eat_token("\"") {
    var words: List<Text> = [parse_quoted(edit input)]
    while input.eat_token(",") {
      if not input.eat_token("\"") { fail unexpected(input, "words in quotes") }
      words.push(parse_quoted(edit input))
    }

    return :words(words)
  }

  first = parse_number(edit input)
  if eat_keyword(edit input, "to") {
    last = parse_number(edit input)
    return steps(
      first,
      last,
      if eat_keyword(edit input, "step") { parse_number(edit input) } else { none },
    )
  }

  var numbers: List<Fixed> = [first]
  while input.eat_token(",") {
    // "1,000" would otherwise be read as 1 and 0.
    if not input.eat(" ") {
      fail invalid("put a space after each comma, and none inside a number")
    }

    numbers.push(parse_number(edit input))
  }

  :numbers(numbers)
}

// Every option has as many places as the longest of the three numbers. Without a step, they go up
// by one in the last place.
fn steps(first: Fixed, last: Fixed, step: Fixed?) -> Options {
  places = max(max(first.places, last.places), step?.places else 0)
  start = units_at(first, places)
  span = units_at(last, places).sub(start)
  stride = if step is some(given) { units_at(given, places) } else { Integer.from_int(1) }
  if span.negative { fail invalid("the range ends below its start") }
  if stride.sign() <= 0 { fail invalid("the step has to be above 0") }

  strides = span.div_rounded(stride, :down) else panic("the step isn't zero")
  count = strides.add_int(1).to_int() else fail invalid("the range has too many steps to count")
  :steps(Fixed { units: start, places }, stride, count)
}

fn units_at(number: Fixed, places: Size) -> Integer {
  number.units.mul(ten_to(places - number.places))
}

pub fn Draw.kind(self) -> Kind {
  if @length is some(size) { return :list(ListKind { size, can_be_shown: true }) }
  if @options is :words(_) { :words } else { :decimal }
}

// Whatever its words have between braces, such as x in "over {x}".
pub fn Draw.braced_texts(self) -> List<Text> {
  :words(options) = @options else return []
  var found = List<Text>()
  for words in options {
    for piece in words.split('{').list()[1..] {
      if piece.cut('}') is (inside, some(_)) { found.push(inside.trim()) }
    }
  }

  found
}

// The number of options for each of this draw's picks.
pub fn Draw.option_counts(self) -> List<Int> {
  count = match @options {
    :steps(_, _, size) => size
    :numbers(numbers) => numbers.size
    :words(words) => words.size
  }

  List.filled(@length else 1, count)
}

pub fn Draw.pick_count(self) -> Size { @length else 1 }

pub fn Draw.value(self, picks: [Int]) -> Value {
  require picks.size == @pick_count()

  if @length is not none { return :list(picks.map(pick => @options.number(pick))) }
  if @options is :words(words) {
    :words(words[picks[0]])
  } else {
    :decimal(@options.number(picks[0]))
  }
}

fn Options.number(self, pick: Int) -> Fixed {
  match self {
    :steps(first, step, _) => Fixed {
      units: first.units.add(step.mul_int(pick)),
      places: first.places,
    }
    :numbers(numbers) => numbers[pick]
    :words(_) => panic("only numbers are asked for")
  }
}
