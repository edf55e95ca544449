// The values of one version, and the sentences that show them.
import scan
import unicode
import ./numbers { Fixed, Fraction }

pub type Value =
  | number(Fraction)  // unrounded working, which is never shown
  | rooted(Fraction)  // the same, but it may have the error of a root or a logarithm
  | decimal(Fixed)
  | reworked(Frozen<Value>, Fixed)  // calculated with unrounded, and quoted as a decimal
  | list(List<Fixed>)
  | unrounded_list(List<Value>)              // each is a single number, with its own precision
  | reworked_list(List<Value>, List<Fixed>)  // as for a number, but an `if` may change the size
  | words(Text)
  | truth(Bool)

pub fn Value.is_list(self) -> Bool { self is :list(_) | :unrounded_list(_) | :reworked_list(_, _) }

pub type Kind = number | decimal | list(ListKind) | words | truth

// `size` is none if it depends on which branch an `if` takes.
pub data ListKind { size: Int?, can_be_shown: Bool }

pub fn Kind.description(self) -> Str {
  match self {
    :number | :decimal => "a number"
    :list(_) => "a list"
    :words => "words"
    :truth => "a comparison"
  }
}

pub type Values = Map<Text, Value>

// The names that a template has defined so far.
pub type Scope = Map<Text, Kind>

// Something wrong in the text of a bank. The bank's reader adds the line number.
pub data Invalid { message: Text }

pub fn invalid(message: Str) -> Invalid { Invalid { message } }

// Returns "" if no name comes next.
pub fn eat_name(edit input: scan.Scanner) -> Text {
  _ = input.skip_to_token()
  if input.peek() is some(first) and first.is_digit() { return "" }
  input.eat_chars_while(c => unicode.is_letter(c) or c.is_digit() or c == '_')
}

pub fn kind_of(name: Str, scope: Scope) -> Kind {
  scope.get(name) else fail invalid("'{name}' isn't defined above this line")
}

// Text with places for values, such as "The mean is {mu}."
pub type Wording { pieces: List<Piece> }

type Piece = literal(Text) | value(Text)

pub fn Wording.parse(text: Str, scope: Scope) -> Wording {
  var input = scan.new(text), pieces = List<Piece>()
  while not input.is_at_end() {
    if input.eat(`{{`) {
      pieces.push(:literal(`{`))
    } else if input.eat(`}}`) {
      pieces.push(:literal(`}`))
    } else if input.eat(`{`) {
      name = eat_name(edit input)
      if name.is_empty() or not input.eat_token(`}`) { fail invalid(brace_advice) }
      check_can_be_shown(name, kind_of(name, scope))
      pieces.push(:value(name))
    } else if input.eat(`}`) {
      fail invalid(brace_advice)
    } else {
      pieces.push(:literal(input.eat_until_one_of(braces)))
    }
  }

  Wording { pieces }
}

const braces = ascii_set(`{}`)
const brace_advice = `write {name} to show a value, and {{ or }} for a brace`

fn check_can_be_shown(name: Str, kind: Kind) {
  match kind {
    :number | :list(ListKind { can_be_shown: false, .. }) =>
      fail invalid("'{name}' is shown, so end its definition with 'to 2 places' or the like")
    :truth => fail invalid("'{name}' is {kind.description()}, which can't be shown")
    :decimal | :list(_) | :words => {}
  }
}

// Repeats a question, followed by the value that answers it.
pub fn Wording.with_answer(self, name: Text) -> Wording {
  var pieces: List<Piece> = [:literal("Earlier question: ")]
  pieces.extend(@pieces)
  pieces.append([:literal(" Answer: "), :value(name)])
  Wording { pieces }
}

pub fn Wording.names(self) -> List<Text> {
  @pieces.filter_map(piece => if piece is :value(name) { name } else { none })
}

pub fn names_in(wordings: [Wording]) -> List<Text> { wordings.flat_map(wording => wording.names()) }

pub fn Wording.fill(self, values: Values) -> Text {
  @pieces
    .map(piece => match piece {
      :literal(text) => text
      :value(name) => show(values.get(name) else panic("the name was in scope"))
    })
    .join("")
}

fn show(value: Value) -> Text {
  match value {
    :decimal(number) | :reworked(_, number) => number.text()
    :list(items) | :reworked_list(_, items) => items.map(item => item.text()).join(", ")
    :words(text) => text
    :number(_) | :rooted(_) | :unrounded_list(_) | :truth(_) =>
      panic("parsing refuses a value that can't be shown")
  }
}

// Two texts read the same if their looks are equal. A look ignores spacing, invisible characters
// and the different ways to encode one symbol. It keeps case, since n and N aren't the same thing.
pub fn look(text: Str) -> Text {
  var visible = ""
  for c in text.chars {
    if not unicode.is_default_ignorable(c) {
      visible.push_char(if c == '−' { '-' } else { c })
    }
  }

  unicode.nfkc(visible).words().list().join(" ")
}
