import ./helpers { fixed }

const scope: Scope = Map.of_pairs([
  ("μ", :decimal),
  ("xs", :list(ListKind { size: 2, can_be_shown: true })),
  ("z", :number),
  ("ok", :truth),
])

fn problem(text: Str) -> Text {
  _ = Wording.parse(text, scope) catch e { return e.message }
  "none"
}

test "a wording shows its values with their own places" {
  wording = Wording.parse(`Is {μ} in {{{ xs }}}?`, scope)
  values: Values =
    Map.of_pairs([("μ", :decimal(fixed("2.50"))), ("xs", :list([fixed("1"), fixed("-2")]))])
  expect wording.fill(values) == `Is 2.50 in {1, -2}?`
  expect wording.names() == ["μ", "xs"]
}

test "only defined, rounded values can be shown" {
  expect problem(`{y}`) == "'y' isn't defined above this line"
  expect problem(`{z}`) == "'z' is shown, so end its definition with 'to 2 places' or the like"
  expect problem(`{ok}`) == "'ok' is a comparison, which can't be shown"
  expect problem(each(`{`, `a } b`, `{}`, `{μ + 1}`)) == brace_advice
}
