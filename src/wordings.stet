// The sentences that show a version's values.
import scan
import ./bank_errors { invalid }
import ./kinds { Kind, ListKind, Scope, kind_of }
import ./numbers { Fixed }
import ./pairing { common_size, pair_up }
import ./tokens { eat_name }
import ./values { Value, Values }

// Text with places for values, such as "The mean is {mu}."
pub type Wording { pieces: List<Piece> }

type Piece = literal(Text) | value(Text) | pairs(List<Text>)

pub fn Wording.parse(text: Str, scope: Scope) -> Wording {
  var input = scan.new(text), pieces = List<Piece>()
  while not input.is_at_end() {
    if input.eat(`{{`) {
      pieces.push(:literal(`{`))
    } else if input.eat(`}}`) {
      pieces.push(:literal(`}`))
    } else if input.eat(`{`) {
      pieces.push(parse_shown(edit input, scope))
    } else if input.eat(`}`) {
      fail invalid(brace_advice)
    } else {
      pieces.push(:literal(input.eat_until_one_of(braces)))
    }
  }

  Wording { pieces }
}

const braces = ascii_set(`{}`)
const brace_advice = `write {name} to show a value, and {{ or }} for a brace`

// Reads the rest of {x} or {xs, ys}, after the opening brace.
fn parse_shown(edit input: scan.Scanner, scope: Scope) -> Piece {
  var names: List<Text> = [eat_name(edit input)]
  while input.eat_token(",") { names.push(eat_name(edit input)) }
  if names.has("") or not input.eat_token(`}`) { fail invalid(brace_advice) }

  for name in names { check_can_be_shown(name, kind_of(name, scope)) }
  if names is [name] { return :value(name) }

  _ = common_size(names.map(name => {
    :list(list) =
      kind_of(name, scope) else fail invalid("'{name}' isn't a list, so it can't be paired")
    list.size
  }))

  :pairs(names)
}

fn check_can_be_shown(name: Str, kind: Kind) {
  match kind {
    :number | :list(ListKind { can_be_shown: false, .. }) =>
      fail invalid("'{name}' is shown, so end its definition with 'to 2 places' or the like")
    :truth => fail invalid("'{name}' is {kind.description()}, which can't be shown")
    :decimal | :list(_) | :words => {}
  }
}

// A question, as a later part repeats it.
pub fn Wording.as_earlier(self) -> Wording {
  Wording { pieces: [Piece.literal("Earlier question: ")] + @pieces }
}

// A question, followed by the value that answers it.
pub fn Wording.with_answer(self, name: Text) -> Wording {
  Wording { pieces: @pieces + [:literal(" Answer: "), :value(name)] }
}

pub fn Wording.names(self) -> List<Text> {
  var names = List<Text>()
  for piece in @pieces {
    match piece {
      :literal(_) => {}
      :value(name) => names.push(name)
      :pairs(paired) => names.extend(paired)
    }
  }

  names
}

pub fn names_in(wordings: [Wording]) -> List<Text> { wordings.flat_map(wording => wording.names()) }

pub fn Wording.fill(self, values: Values) -> Text {
  @pieces
    .map(piece => match piece {
      :literal(text) => text
      :value(name) => show(values.get(name) else panic("the name was in scope"))
      :pairs(names) => show_pairs(names.map(name => shown_list(name, values)))
    })
    .join("")
}

fn shown_list(name: Text, values: Values) -> List<Fixed> {
  match values.get(name) {
    some(:list(items) | :reworked_list(_, items)) => items
    else => panic("only lists that can be shown are paired")
  }
}

fn show_pairs(lists: [List<Fixed>]) -> Text {
  pair_up(lists).map(pair => "({show_list(pair)})").join(", ")
}

fn show_list(items: [Fixed]) -> Text { items.map(item => item.text()).join(", ") }

fn show(value: Value) -> Text {
  match value {
    :decimal(number) | :reworked(_, number) => number.text()
    :list(items) | :reworked_list(_, items) => show_list(items)
    :words(text) => text
    :number(_) | :rooted(_) | :unrounded_list(_) | :truth(_) =>
      panic("parsing refuses a value that can't be shown")
  }
}
