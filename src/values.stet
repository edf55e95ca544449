// The values of one version, and the sentences that show them.
import scan
import unicode
import ./heights { push_with_height }
import ./numbers { Fixed, Fraction }
import ./pairing { common_size, pair_up }

pub type Value =
  | number(Fraction)  // unrounded working, which is never shown
  | rooted(Fraction)  // the same, but it may have the error of a root or a logarithm
  | decimal(Fixed)
  | reworked(Frozen<Value>, Fixed)  // calculated with unrounded, and quoted as a decimal
  | list(List<Fixed>)
  | unrounded_list(List<Value>)              // each is a single number, with its own precision
  | reworked_list(List<Value>, List<Fixed>)  // as for a number, but an `if` may change the size
  | words(Text)
  | truth(Bool)

pub fn Value.is_list(self) -> Bool { self is :list(_) | :unrounded_list(_) | :reworked_list(_, _) }

pub type Kind = number | decimal | list(ListKind) | words | truth

// `size` is none if it depends on which branch an `if` takes.
pub data ListKind { size: Int?, can_be_shown: Bool }

pub fn Kind.description(self) -> Str {
  match self {
    :number | :decimal => "a number"
    :list(_) => "a list"
    :words => "words"
    :truth => "a comparison"
  }
}

pub type Values = Map<Text, Value>

// The names that a template has defined so far.
pub type Scope = Map<Text, Kind>

// Something wrong in the text of a bank. The bank's reader adds the line number.
pub data Invalid { message: Text }

pub fn invalid(message: Str) -> Invalid { Invalid { message } }

// Returns "" if no name comes next.
pub fn eat_name(edit input: scan.Scanner) -> Text {
  _ = input.skip_to_token()
  if input.peek() is some(first) and first.is_digit() { return "" }
  input.eat_chars_while(c => unicode.is_letter(c) or c.is_digit() or c == '_')
}

pub fn kind_of(name: Str, scope: Scope) -> Kind {
  scope.get(name) else fail invalid("'{name}' isn't defined above this line")
}

// Text with places for values, such as "The mean is {mu}."
pub type Wording { pieces: List<Piece> }

type Piece = literal(Text) | value(Text) | pairs(List<Text>)

pub fn Wording.parse(text: Str, scope: Scope) -> Wording {
  var input = scan.new(text), pieces = List<Piece>()
  while not input.is_at_end() {
    if input.eat(`{{`) {
      pieces.push(:literal(`{`))
    } else if input.eat(`}}`) {
      pieces.push(:literal(`}`))
    } else if input.eat(`{`) {
      pieces.push(parse_shown(edit input, scope))
    } else if input.eat(`}`) {
      fail invalid(brace_advice)
    } else {
      pieces.push(:literal(input.eat_until_one_of(braces)))
    }
  }

  Wording { pieces }
}

const braces = ascii_set(`{}`)
const brace_advice = `write {name} to show a value, and {{ or }} for a brace`

// Reads the rest of {x} or {xs, ys}, after the opening brace.
fn parse_shown(edit input: scan.Scanner, scope: Scope) -> Piece {
  var names: List<Text> = [eat_name(edit input)]
  while input.eat_token(",") { names.push(eat_name(edit input)) }
  if names.has("") or not input.eat_token(`}`) { fail invalid(brace_advice) }

  for name in names { check_can_be_shown(name, kind_of(name, scope)) }
  if names is [name] { return :value(name) }

  _ = common_size(names.map(name => {
    :list(list) =
      kind_of(name, scope) else fail invalid("'{name}' isn't a list, so it can't be paired")
    list.size
  }))

  :pairs(names)
}

fn check_can_be_shown(name: Str, kind: Kind) {
  match kind {
    :number | :list(ListKind { can_be_shown: false, .. }) =>
      fail invalid("'{name}' is shown, so end its definition with 'to 2 places' or the like")
    :truth => fail invalid("'{name}' is {kind.description()}, which can't be shown")
    :decimal | :list(_) | :words => {}
  }
}

// A question, as a later part repeats it.
pub fn Wording.as_earlier(self) -> Wording {
  Wording { pieces: [Piece.literal("Earlier question: ")] + @pieces }
}

// A question, followed by the value that answers it.
pub fn Wording.with_answer(self, name: Text) -> Wording {
  Wording { pieces: @pieces + [:literal(" Answer: "), :value(name)] }
}

pub fn Wording.names(self) -> List<Text> {
  var names = List<Text>()
  for piece in @pieces {
    match piece {
      :literal(_) => {}
      :value(name) => names.push(name)
      :pairs(paired) => names.extend(paired)
    }
  }

  names
}

pub fn names_in(wordings: [Wording]) -> List<Text> { wordings.flat_map(wording => wording.names()) }

pub fn Wording.fill(self, values: Values) -> Text {
  @pieces
    .map(piece => match piece {
      :literal(text) => text
      :value(name) => show(values.get(name) else panic("the name was in scope"))
      :pairs(names) => show_pairs(names.map(name => shown_list(name, values)))
    })
    .join("")
}

fn shown_list(name: Text, values: Values) -> List<Fixed> {
  match values.get(name) {
    some(:list(items) | :reworked_list(_, items)) => items
    else => panic("only lists that can be shown are paired")
  }
}

fn show_pairs(lists: [List<Fixed>]) -> Text {
  pair_up(lists).map(pair => "({show_list(pair)})").join(", ")
}

fn show_list(items: [Fixed]) -> Text { items.map(item => item.text()).join(", ") }

fn show(value: Value) -> Text {
  match value {
    :decimal(number) | :reworked(_, number) => number.text()
    :list(items) | :reworked_list(_, items) => show_list(items)
    :words(text) => text
    :number(_) | :rooted(_) | :unrounded_list(_) | :truth(_) =>
      panic("parsing refuses a value that can't be shown")
  }
}

// Two texts read the same if their looks are equal. A look ignores spacing, invisible characters
// and the different ways to encode one symbol. It keeps case and height, since n and N aren't the
// same thing, and nor are s² and s₂.
pub fn look(text: Str) -> Text {
  var visible = ""
  for c in text.chars {
    if not unicode.is_default_ignorable(c) {
      push_with_height(edit visible, if c == '−' { '-' } else { c })
    }
  }

  unicode.nfkc(visible).words().list().join(" ")
}
