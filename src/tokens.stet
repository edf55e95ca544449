// Reads the names, numbers and quoted words that a bank's lines are made of.
import scan { Scanner }
import unicode
import ./bank_errors { Invalid, invalid }
import ./numbers { Fixed }

pub const keywords: List<Text> = ["and", "or", "not", "to"]

pub const number_characters = ascii_set("0123456789.")

pub fn unexpected(input: Scanner, wanted: Str) -> Invalid {
  rest = input.rest.trim()
  invalid(
    if rest.is_empty() { "expected {wanted} at the end" } else { "expected {wanted} at '{rest}'" }
  )
}

pub fn expect_end(edit input: Scanner) {
  if input.skip_to_token() is not none { fail unexpected(input, "the end of the line") }
}

pub fn eat_rest(edit input: Scanner) -> Text { input.eat_chars_while(_ => true) }

// Returns "" if no name comes next.
pub fn eat_name(edit input: Scanner) -> Text {
  _ = input.skip_to_token()
  if input.peek() is some(first) and first.is_digit() { return "" }
  input.eat_chars_while(c => unicode.is_letter(c) or c.is_digit() or c == '_')
}

pub fn parse_name(edit input: Scanner) -> Text {
  start = input
  name = eat_name(edit input)
  if name.is_empty() or keywords.has(name) { fail unexpected(start, "a name") }
  name
}

pub fn eat_keyword(edit input: Scanner, keyword: Str) -> Bool {
  var ahead = input
  if eat_name(edit ahead) != keyword { return false }
  input = ahead
  true
}

// Reads a number such as 12 or -0.50.
pub fn parse_number(edit input: Scanner) -> Fixed {
  start = input
  sign = if input.eat_token("-") { "-" } else { "" }
  Fixed.read("{sign}{input.eat_word(number_characters)}") else fail unexpected(start, "a number")
}

pub fn parse_whole(edit input: Scanner) -> Int {
  start = input
  input.eat_word(number_characters).to_int() else fail unexpected(start, "a whole number")
}

// Reads the rest of some words in quotes, after the opening quote.
pub fn parse_quoted(edit input: Scanner) -> Text {
  text: Text = input.eat_until('"')
  if not input.eat("\"") { fail unexpected(input, "a closing quote") }
  text
}
