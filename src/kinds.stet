// What's known of a value as the bank is read, before any is drawn.
import ./bank_errors { Invalid, invalid }

pub type Kind = number | decimal | list(ListKind) | words | truth

// `size` is none if it depends on which branch an `if` takes.
pub data ListKind { size: Int?, can_be_shown: Bool }

pub fn Kind.description(self) -> Str {
  match self {
    :number | :decimal => "a number"
    :list(_) => "a list"
    :words => "words"
    :truth => "a comparison"
  }
}

// The names that a template has defined so far.
pub type Scope = Map<Text, Kind>

pub fn kind_of(name: Str, scope: Scope) -> Kind {
  scope.get(name) else fail invalid("'{name}' isn't defined above this line")
}

pub fn wrong_kind(wanted: Kind, found: Kind) -> Invalid {
  invalid("expected {wanted.description()}, but found {found.description()}")
}
