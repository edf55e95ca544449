import ./helpers { fixed }

const scope: Scope = Map.of_pairs([
  ("μ", :decimal),
  ("xs", :list(ListKind { size: 2, can_be_shown: true })),
  ("z", :number),
  ("ok", :truth),
])

fn problem(text: Str) -> Text {
  _ = Wording.parse(text, scope) catch e { return e.message }
  "none"
}

test "a wording shows its values with their own places" {
  wording = Wording.parse(`Is {μ} in {{{ xs }}}?`, scope)
  values: Values =
    Map.of_pairs([("μ", :decimal(fixed("2.50"))), ("xs", :list([fixed("1"), fixed("-2")]))])
  expect wording.fill(values) == `Is 2.50 in {1, -2}?`
  expect wording.names() == ["μ", "xs"]
}

test "only defined, rounded values can be shown" {
  expect problem(`{y}`) == "'y' isn't defined above this line"
  expect problem(`{z}`) == "'z' is shown, so end its definition with 'to 2 places' or the like"
  expect problem(`{ok}`) == "'ok' is a comparison, which can't be shown"
  expect problem(each(`{`, `a } b`, `{}`, `{μ + 1}`)) == brace_advice
}

test "texts that read the same have one look" {
  expect look(" a \t b\u{a0}") == look("a b")
  expect look("\u{b5} = \u{2212}1") == look("\u{3bc} = -1")
  expect look("cafe\u{200b}\u{301}") == look("caf\u{e9}")
  expect look("n = 5") != look("N = 5") and look("1, 2") != look("12")
}

test "no invisible character can make a plain one pass for raised or lowered" {
  for code in 0x2060..=0x206f {
    disguised = look("s{Char.of(u32(code)) else panic("it's a character")}2")
    expect disguised == look("s2") and disguised != look("s²") and disguised != look("s₂")
  }
}
