// The values of one version.
import ./numbers { Fixed, Fraction }

pub type Value =
  | number(Fraction)  // unrounded working, which is never shown
  | rooted(Fraction)  // the same, but it may have the error of a root or a logarithm
  | decimal(Fixed)
  | reworked(Frozen<Value>, Fixed)  // calculated with unrounded, and quoted as a decimal
  | list(List<Fixed>)
  | unrounded_list(List<Value>)              // each is a single number, with its own precision
  | reworked_list(List<Value>, List<Fixed>)  // as for a number, but an `if` may change the size
  | words(Text)
  | truth(Bool)

pub fn Value.is_list(self) -> Bool { self is :list(_) | :unrounded_list(_) | :reworked_list(_, _) }

pub type Values = Map<Text, Value>
