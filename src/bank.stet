// Reads a question bank. Each line is a keyword, a colon and the rest, as README.md describes.
import scan { Scanner }
import unicode
import ./draws { Draw }
import ./formula_parser {
  eat_keyword, keywords, parse_formula, parse_number, parse_whole, unexpected,
}
import ./grading { Percent }
import ./numbers { Fraction, Places }
import ./prompts
import ./templates { Count, Definition, MistakeFormula, Part, Step, Template }
import ./values { Invalid, Kind, Scope, Wording, eat_name, invalid }

pub data BankError { line: Int, message: Text }

const default_versions = 10

table Keyword | may_repeat: Bool {
  template    | false
  versions    | false
  draw        | true
  let         | true
  require     | true
  given       | true
  ask         | false
  answer      | false
  tolerance   | false
  style       | false
  mistake     | true
}

data Line { number: Int, keyword: Keyword, rest: Text }

pub fn parse_bank(text: Str) -> List<Template> {
  lines = parse_lines(text)
  if lines.is_empty() {
    fail BankError { line: 1, message: "the bank has no templates" }
  }

  var templates = List<Template>(), names = Set<Text>()
  for section in sections(lines, :template) {
    template = parse_template(section)
    if not names.add(unicode.name_key(template.name)) {
      fail section[0].error("there's already a template named '{template.name}'")
    }

    templates.push(template)
  }

  templates
}

fn Line.error(self, message: Str) -> BankError { BankError { line: @number, message } }

fn parse_lines(text: Str) -> List<Line> {
  var lines = List<Line>()
  for index, raw in text.trim_prefix("\u{feff}").lines() {
    content = unicode.trim(raw)
    if content.is_empty() or content.starts_with("#") { continue }

    line = index + 1
    (word, after_colon) = content.cut(':')
    keyword = Keyword.from_name(word.trim()) else {
      known = Keyword.all.map(each => "{each.name}:").join(" ")
      fail BankError { line, message: "a line has to start with one of {known}" }
    }

    rest = unicode.trim(after_colon else "")
    if rest.is_empty() {
      fail BankError { line, message: "nothing follows '{keyword.name}:'" }
    }

    if rest.chars.any(c => c != '\t' and unicode.category(c) is :control) {
      fail BankError { line, message: "the line has a control character" }
    }

    lines.push(Line { number: line, keyword, rest })
  }

  lines
}

// Starts a new section at each line that has this keyword.
fn sections(lines: [Line], heading: Keyword) -> List<List<Line>> {
  var found = List<List<Line>>()
  for line in lines {
    if found.is_empty() or line.keyword == heading { found.push([]) }
    found[found.size - 1].push(line)
  }

  found
}

// What has been read of a template.
type Draft { versions: Count = default_versions, scope: Scope = Map(), steps: List<Step> = [] }

// What has been read of one of its questions.
type PartDraft {
  name: Text,
  givens: List<Wording> = [],
  ask: Wording? = none,
  answer: Definition? = none,
  answer_line: Int = 0,
  tolerance: Percent? = none,
  has_choices: Bool = false,
  mistakes: List<MistakeFormula> = [],
}

fn parse_template(lines: [Line]) -> Template {
  heading = lines[0]
  if heading.keyword is not :template { fail heading.error("expected 'template:' first") }
  if not heading.rest.chars.all(
    c => unicode.is_letter(c) or c.is_digit() or c is '-' | '_' | '.' | ' '
  ) {
    fail heading.error("a template's name can have letters, digits, spaces and - _ .")
  }

  var draft = Draft {}
  part = draft.read_section(lines, "answer").finish() catch Invalid(e) {
    fail heading.error(e.message)
  }

  prompts.check_prompt(part.prompt, part.answer, draft.steps) catch Invalid(e) {
    fail BankError { line: part.line, message: e.message }
  }

  Template { name: heading.rest, versions: draft.versions, steps: draft.steps, parts: [part] }
}

fn Draft.read_section(edit self, lines: [Line], name: Str) -> PartDraft {
  var part = PartDraft { name }, seen = Set<Keyword>()
  for line in lines {
    if not seen.add(line.keyword) and not line.keyword.may_repeat {
      fail line.error("there's already a line for '{line.keyword.name}:'")
    }

    @read_line(edit part, line) catch Invalid(e) { fail line.error(e.message) }
  }

  part
}

fn Draft.read_line(edit self, edit part: PartDraft, line: Line) {
  var input = scan.new(line.rest)
  match line.keyword {
    :template => return
    :given => return part.givens.push(Wording.parse(line.rest, @scope))
    :ask => {
      part.ask = Wording.parse(line.rest, @scope)
      return
    }
    :versions =>
      @versions = Count.of(parse_whole(edit input)) else fail invalid("ask for at least 1")
    :draw => {
      name = parse_name(edit input)
      draw = Draw.parse(edit input)
      @declare(name, draw.kind())
      @steps.push(Step { line: line.number, action: :draw(name, draw) })
    }
    :let => {
      name = parse_name(edit input)
      if not input.eat_token("=") { fail unexpected(input, "'='") }
      _ = @define(name, edit input, line.number)
    }
    :require => {
      condition = parse_formula(edit input, @scope).of_kind(:truth)
      @steps.push(Step { line: line.number, action: :condition(condition) })
    }
    :answer => {
      part.answer = @define(part.name, edit input, line.number)
      part.answer_line = line.number
      if @scope.get(part.name) is not some(:decimal | :words) {
        fail invalid("an answer is words, or a number followed by 'to 2 places' or the like")
      }
    }
    :tolerance => part.tolerance = parse_percent(edit input)
    :style => {
      if not eat_keyword(edit input, "choice") { fail unexpected(input, "'choice'") }
      part.has_choices = true
    }
    :mistake => {
      answer = part.answer else fail invalid("a mistake comes after its 'answer:'")
      label: Text = input.eat_until('=').trim()
      if label.is_empty() or not input.eat("=") { fail invalid("write 'mistake: LABEL = FORMULA'") }
      kind: Kind = if answer.places is none { :words } else { :number }
      formula = parse_formula(edit input, @scope).of_kind(kind)
      part.mistakes.push(MistakeFormula { line: line.number, label, formula })
    }
  }

  expect_end(edit input)
}

fn expect_end(edit input: Scanner) {
  if input.skip_to_token() is not none { fail unexpected(input, "the end of the line") }
}

fn parse_name(edit input: Scanner) -> Text {
  start = input
  name = eat_name(edit input)
  if name.is_empty() or keywords.has(name) { fail unexpected(start, "a name") }
  name
}

fn parse_percent(edit input: Scanner) -> Percent {
  number = parse_number(edit input)
  if not input.eat_token("%") { fail unexpected(input, "'%'") }
  Percent.of(number) else fail invalid("a tolerance can't be negative")
}

// Reads "to 2 places", if that comes next.
fn parse_places(edit input: Scanner) -> Places? {
  if not eat_keyword(edit input, "to") { return none }
  places = Places.of(parse_whole(edit input)) else fail invalid("that's more than 10,000 places")
  if not eat_keyword(edit input, "places") and not eat_keyword(edit input, "place") {
    fail unexpected(input, "'places'")
  }

  places
}

fn Draft.declare(edit self, name: Str, kind: Kind) {
  if @scope.has(name) { fail invalid("'{name}' is already defined") }
  @scope[name] = kind
}

// Reads the rest of the line as the definition of `name`.
fn Draft.define(edit self, name: Str, edit input: Scanner, line: Int) -> Definition {
  parsed = parse_formula(edit input, @scope)
  places = parse_places(edit input)
  expect_end(edit input)

  kind = if places is none { parsed.kind } else { :decimal }
  formula = if places is none { parsed.formula } else { parsed.of_kind(:number) }
  definition = Definition { name, formula, places }
  @declare(name, kind)
  @steps.push(Step { line, action: :define(definition) })
  definition
}

fn PartDraft.finish(self) -> Part {
  ask = @ask else fail invalid("this has no 'ask:' line")
  answer = @answer else fail invalid("this has no 'answer:' line")
  is_in_words = answer.places is none
  has_choices = @has_choices or is_in_words
  if has_choices and @mistakes.is_empty() { fail invalid("choices need at least one 'mistake:'") }
  if is_in_words and @tolerance is not none { fail invalid("an answer in words has no tolerance") }

  tolerance = @tolerance else Fraction.of_int(0).round(0)
  Part {
    line: @answer_line,
    prompt: @givens + [ask],
    answer,
    tolerance,
    has_choices,
    mistakes: @mistakes,
  }
}
