// Reads a question bank. Each line is a keyword, a colon and the rest, as README.md describes.
import scan { Scanner }
import unicode
import ./bank_errors { BankError, Invalid, invalid }
import ./draws { Draw }
import ./formula_parser { parse_formula }
import ./grading { Percent, no_tolerance }
import ./kinds { Kind, ListKind, Scope, kind_of, wrong_kind }
import ./long_way { LongWay }
import ./numbers { Places }
import ./prompts { PartText, build_prompt }
import ./templates { ChoiceCount, Count, Definition, MistakeFormula, Part, Step, Template }
import ./tokens {
  eat_keyword, eat_rest, expect_end, parse_name, parse_number, parse_whole, unexpected,
}
import ./wordings { Wording }

const default_versions = 10

// In a template with parts, the stem is the lines before the first one.
table Keyword | may_repeat: Bool | in_stem: Bool | in_part: Bool {
  template    | false            | true          | false
  versions    | false            | true          | false
  draw        | true             | true          | true
  let         | true             | true          | true
  require     | true             | true          | true
  given       | true             | true          | true
  part        | false            | false         | true
  ask         | false            | false         | true
  answer      | false            | false         | true
  tolerance   | false            | false         | true
  style       | false            | false         | true
  choices     | false            | false         | true
  mistake     | true             | false         | true
  restate     | false            | false         | true
}

data Line { number: Int, keyword: Keyword, rest: Text }

pub fn parse_bank(text: Str) -> List<Template> {
  lines = parse_lines(text)
  if lines.is_empty() {
    fail BankError { line: 1, message: "the bank has no templates" }
  }

  var templates = List<Template>(), names = Set<Text>()
  for section in sections(lines, :template) {
    template = parse_template(section)
    if not names.add(unicode.name_key(template.name)) {
      fail section[0].error("there's already a template named '{template.name}'")
    }

    templates.push(template)
  }

  templates
}

fn Line.error(self, message: Str) -> BankError { BankError { line: @number, message } }

fn parse_lines(text: Str) -> List<Line> {
  var lines = List<Line>()
  for index, raw in text.trim_prefix("\u{feff}").lines() {
    content = unicode.trim(raw)
    if content.is_empty() or content.starts_with("#") { continue }

    line = index + 1
    (word, after_colon) = content.cut(':')
    keyword = Keyword.from_name(word.trim()) else {
      known = Keyword.all.map(each => "{each.name}:").join(" ")
      fail BankError { line, message: "a line has to start with one of {known}" }
    }

    rest = unicode.trim(after_colon else "")
    if rest.is_empty() {
      fail BankError { line, message: "nothing follows '{keyword.name}:'" }
    }

    if rest.chars.any(c => c != '\t' and unicode.category(c) is :control) {
      fail BankError { line, message: "the line has a control character" }
    }

    lines.push(Line { number: line, keyword, rest })
  }

  lines
}

// Starts a new section at each line that has this keyword.
fn sections(lines: [Line], heading: Keyword) -> List<List<Line>> {
  var found = List<List<Line>>()
  for line in lines {
    if found.is_empty() or line.keyword == heading { found.push([]) }
    found[found.size - 1].push(line)
  }

  found
}

// What has been read of a template.
type Draft {
  versions: Count = default_versions,
  scope: Scope = Map(),
  steps: List<Step> = [],
  stem: List<Wording> = [],
  texts: List<PartText> = [],
  parts: List<Part> = [],
}

// What has been read of one of its questions.
type PartDraft {
  name: Text = "answer",
  givens: List<Wording> = [],
  ask: Wording? = none,
  answer: Definition? = none,
  answer_line: Int = 0,
  tolerance: Percent? = none,
  has_choices: Bool = false,
  choice_count: ChoiceCount? = none,
  mistakes: List<MistakeFormula> = [],
  restatement: Wording? = none,
}

fn parse_template(lines: [Line]) -> Template {
  heading = lines[0]
  if heading.keyword is not :template { fail heading.error("expected 'template:' first") }
  if not heading.rest.chars.all(
    c => unicode.is_letter(c) or c.is_digit() or c is '-' | '_' | '.' | ' '
  ) {
    fail heading.error("a template's name can have letters, digits, spaces and - _ .")
  }

  var draft = Draft {}
  pieces = sections(lines, :part)
  if pieces.size == 1 { draft.read_part(lines) } else { draft.read_stem_and_parts(pieces) }
  draft.check_drawn_words()
  Template { name: heading.rest, versions: draft.versions, steps: draft.steps, parts: draft.parts }
}

// Drawn words are shown just as they're written, so a student would see the braces and the name.
fn Draft.check_drawn_words(self) {
  for step in @steps {
    :draw(_, draw) = step.action else continue
    if draw.braced_texts().first_where(text => @scope.has(text)) is some(name) {
      message = "drawn words can't quote \{{name}\}, so put it in the question or in a 'let:'"
      fail BankError { line: step.line, message }
    }
  }
}

fn Draft.read_stem_and_parts(edit self, pieces: [List<Line>]) {
  if pieces[0].first_where(line => not line.keyword.in_stem) is some(line) {
    fail line.error("'{line.keyword.name}:' belongs in a part")
  }

  @stem = @read_section(pieces[0]).givens
  for lines in pieces[1..] {
    if lines.first_where(line => not line.keyword.in_part) is some(line) {
      fail line.error("'{line.keyword.name}:' belongs before the first part")
    }

    @read_part(lines)
  }
}

fn Draft.read_part(edit self, lines: [Line]) {
  part = @read_section(lines)
  part.check_choice_count()
  text = part.text() catch Invalid(e) { fail lines[0].error(e.message) }
  prompt = build_prompt(@stem, @texts, text, @steps) catch Invalid(e) {
    fail BankError { line: part.answer_line, message: e.message }
  }

  formulas = [text.answer.formula] + part.mistakes.map(mistake => mistake.formula)
  parts_so_far = @texts.flat_map(earlier => earlier.wordings()) + text.wordings()
  long_way = LongWay(prompt, parts_so_far, formulas, @steps)
  @parts.push(Part {
    line: part.answer_line,
    prompt,
    answer: text.answer,
    tolerance: part.tolerance else no_tolerance(),
    has_choices: part.has_choices,
    choice_count: part.choice_count,
    mistakes: part.mistakes,
    long_way,
  })

  @texts.push(text)
}

fn Draft.read_section(edit self, lines: [Line]) -> PartDraft {
  var part = PartDraft {}, seen = Set<Keyword>()
  for line in lines {
    if not seen.add(line.keyword) and not line.keyword.may_repeat {
      fail line.error("there's already a line for '{line.keyword.name}:'")
    }

    @read_line(edit part, line) catch Invalid(e) { fail line.error(e.message) }
  }

  part
}

// Each kind of line reads what it can, and anything that's left over is an error.
fn Draft.read_line(edit self, edit part: PartDraft, line: Line) {
  var input = scan.new(line.rest)
  match line.keyword {
    :template => _ = eat_rest(edit input)  // `parse_template` has read its name.
    :versions => @versions = parse_versions(edit input)
    :draw => @read_draw(edit input, line.number)
    :let => @read_let(edit input, line.number)
    :require => @read_condition(edit input, line.number)
    :given => part.givens.push(parse_wording(edit input, @scope))
    :part => part.name = parse_name(edit input)
    :ask => part.ask = parse_wording(edit input, @scope)
    :answer => @read_answer(edit part, edit input, line.number)
    :tolerance => part.tolerance = parse_percent(edit input)
    :style => part.read_style(edit input)
    :choices => part.choice_count = parse_choice_count(edit input, line.number)
    :mistake => part.read_mistake(edit input, @scope, line.number)
    :restate => part.read_restatement(edit input, @scope)
  }

  expect_end(edit input)
}

fn Draft.read_draw(edit self, edit input: Scanner, line: Int) {
  name = parse_name(edit input)
  draw = Draw.parse(edit input)
  @declare(name, draw.kind())
  @steps.push(Step { line, action: :draw(name, draw) })
}

fn Draft.read_let(edit self, edit input: Scanner, line: Int) {
  name = parse_name(edit input)
  if not input.eat_token("=") { fail unexpected(input, "'='") }
  _ = @define(name, edit input, line)
}

fn Draft.read_condition(edit self, edit input: Scanner, line: Int) {
  condition = parse_formula(edit input, @scope).of_kind(:truth)
  @steps.push(Step { line, action: :condition(condition) })
}

fn Draft.read_answer(edit self, edit part: PartDraft, edit input: Scanner, line: Int) {
  part.answer = @define(part.name, edit input, line)
  part.answer_line = line
  kind = kind_of(part.name, @scope)
  if kind is :words { part.has_choices = true }
  if kind is :list(_) and part.answer?.places is not none { fail wrong_kind(:number, kind) }
  if kind is not :decimal | :words {
    fail invalid("an answer is words, or a number followed by 'to 2 places' or the like")
  }
}

fn PartDraft.read_style(edit self, edit input: Scanner) {
  if not eat_keyword(edit input, "choice") { fail unexpected(input, "'choice'") }
  @has_choices = true
}

fn PartDraft.read_mistake(edit self, edit input: Scanner, scope: Scope, line: Int) {
  answer = @answer else fail invalid("a mistake comes after its 'answer:'")
  label: Text = input.eat_until('=').trim()
  if label.is_empty() or not input.eat("=") { fail invalid("write 'mistake: LABEL = FORMULA'") }
  kind: Kind = if answer.places is none { :words } else { :number }
  formula = parse_formula(edit input, scope).of_kind(kind)
  @mistakes.push(MistakeFormula { line, label, formula })
}

fn PartDraft.read_restatement(edit self, edit input: Scanner, scope: Scope) {
  restatement = parse_wording(edit input, scope)
  if not restatement.names().has(@name) { fail invalid("this has to show \{{@name}\}") }
  @restatement = restatement
}

fn parse_wording(edit input: Scanner, scope: Scope) -> Wording {
  Wording.parse(eat_rest(edit input), scope)
}

fn parse_versions(edit input: Scanner) -> Count {
  Count.of(parse_whole(edit input)) else fail invalid("ask for at least 1")
}

fn parse_choice_count(edit input: Scanner, line: Int) -> ChoiceCount {
  total = parse_whole(edit input)
  if total < 2 { fail invalid("ask for at least 2 choices") }
  ChoiceCount { line, total }
}

fn parse_percent(edit input: Scanner) -> Percent {
  number = parse_number(edit input)
  if not input.eat_token("%") { fail unexpected(input, "'%'") }
  Percent.of(number) else fail invalid("a tolerance can't be negative")
}

// Reads "to 2 places", if that comes next.
fn parse_places(edit input: Scanner) -> Places? {
  if not eat_keyword(edit input, "to") { return none }
  places = Places.of(parse_whole(edit input)) else fail invalid("that's more than 10,000 places")
  if not eat_keyword(edit input, "places") and not eat_keyword(edit input, "place") {
    fail unexpected(input, "'places'")
  }

  places
}

fn Draft.declare(edit self, name: Str, kind: Kind) {
  if @scope.has(name) { fail invalid("'{name}' is already defined") }
  @scope[name] = kind
}

// Reads the rest of the line as the definition of `name`.
fn Draft.define(edit self, name: Str, edit input: Scanner, line: Int) -> Definition {
  parsed = parse_formula(edit input, @scope)
  places = parse_places(edit input)
  expect_end(edit input)

  @declare(name, if places is none { parsed.kind } else { rounded_kind(parsed.kind) })
  definition = Definition { name, formula: parsed.formula, places }
  @steps.push(Step { line, action: :define(definition) })
  definition
}

fn rounded_kind(kind: Kind) -> Kind {
  match kind {
    :number | :decimal => :decimal
    :list(list) => :list(ListKind { ..list, can_be_shown: true })
    :words | :truth => fail wrong_kind(:number, kind)
  }
}

// This waits for the whole part, since 'choices:' can stand anywhere in it.
fn PartDraft.check_choice_count(self) {
  count = @choice_count else return
  if @answer is none { return }  // That has its own error.

  if not @has_choices {
    message = "'choices:' needs an answer in words, or 'style: choice'"
    fail BankError { line: count.line, message }
  }

  if @mistakes.size < count.total - 1 {
    needed = (count.total - 1).with_noun("mistake", "mistakes")
    message = "{count.total.with_commas()} choices need at least {needed}"
    fail BankError { line: count.line, message }
  }
}

// Fails if the part is incomplete.
fn PartDraft.text(self) -> PartText {
  ask = @ask else fail invalid("this has no 'ask:' line")
  answer = @answer else fail invalid("this has no 'answer:' line")
  if @has_choices and @mistakes.is_empty() { fail invalid("choices need at least one 'mistake:'") }
  if answer.places is none and @tolerance is not none {
    fail invalid("an answer in words has no tolerance")
  }

  PartText { givens: @givens, ask, answer, restatement: @restatement }
}
