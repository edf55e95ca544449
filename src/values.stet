// The values of one version, and the sentences that show them.
import scan
import unicode
import ./numbers { Fixed, Fraction }

pub type Value =
  | number(Fraction)  // unrounded working, which is never shown
  | rooted(Fraction)  // the same, but it may have the error of a root or a logarithm
  | decimal(Fixed)
  | reworked(Frozen<Value>, Fixed)  // calculated with unrounded, and quoted as a decimal
  | list(List<Fixed>)
  | unrounded_list(List<Value>)              // each is a single number, with its own precision
  | reworked_list(List<Value>, List<Fixed>)  // as for a number, but an `if` may change the size
  | words(Text)
  | truth(Bool)

pub fn Value.is_list(self) -> Bool { self is :list(_) | :unrounded_list(_) | :reworked_list(_, _) }

pub type Kind = number | decimal | list(ListKind) | words | truth

// `size` is none if it depends on which branch an `if` takes.
pub data ListKind { size: Int?, can_be_shown: Bool }

pub fn Kind.description(self) -> Str {
  match self {
    :number | :decimal => "a number"
    :list(_) => "a list"
    :words => "words"
    :truth => "a comparison"
  }
}

pub type Values = Map<Text, Value>

// The names that a template has defined so far.
pub type Scope = Map<Text, Kind>

// Something wrong in the text of a bank. The bank's reader adds the line number.
pub data Invalid { message: Text }

pub fn invalid(message: Str) -> Invalid { Invalid { message } }

// Returns "" if no name comes next.
pub fn eat_name(edit input: scan.Scanner) -> Text {
  _ = input.skip_to_token()
  if input.peek() is some(first) and first.is_digit() { return "" }
  input.eat_chars_while(c => unicode.is_letter(c) or c.is_digit() or c == '_')
}

pub fn kind_of(name: Str, scope: Scope) -> Kind {
  scope.get(name) else fail invalid("'{name}' isn't defined above this line")
}
