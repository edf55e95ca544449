// A model of a student who sits the last question of a sketch. The student follows the rules in
// README.md and NOTES.md one value at a time, and learns what's shown from the question's text.
// It's slow and plain on purpose, and mustn't share any working with long_way.stet or views.stet.
import big { Integer }
import ./bank_errors { BankError }
import ./helpers { number }
import ./long_way { Digits }
import ./numbers { Fixed }
import ./sketches { Entry, Result, Sketch, Term, rounded }

// Which of the roundings that the question doesn't show a student does without: none of them, those
// that the parts so far have shown or asked for, or all of them.
type Unseen = kept | dropped_if_met | dropped

pub type Student {
  pub readonly sketch: Sketch,
  prompt: Text,
  drops_shown: Bool = true,
  unseen: Unseen = :kept,
}

// Returns none if the bank is refused, as it is when the answer needs a value that can't be shown.
pub fn student(sketch: Sketch, ending: Str) -> Student? {
  Student { sketch, prompt: sketch.prompt(ending) catch BankError(_) { return none } }
}

// Whether showing the term's value shows value i.
fn Student.sees_in(self, term: Term, i: Int) -> Bool {
  match term {
    :name(_) | :quote(_, _) => term.sources().has(i)
    :branch(condition, a, b) => {
      truth = condition.work(@sketch.displayed) catch _ {
        panic("a shown value has been worked out")
      }

      @sees_in(if truth.is_true { a } else { b }, i)
    }
    :constant(_) | :apply(_, _, _) => false
  }
}

fn Student.is_rounded(self, i: Int) -> Bool { @sketch.entries[i].places is not none }

fn Student.sources(self, i: Int) -> List<Int> { @sketch.entries[i].term?.sources() else [] }

fn Student.users(self, i: Int) -> List<Int> {
  List.filled_by(@sketch.entries.size, user => user).filter(user => @sources(user).has(i))
}

pub fn Student.sees(self, i: Int) -> Bool {
  @prompt.contains("<v{i}:") or @users(i).any(user => {
    not @is_rounded(user)
      and @sees(user)
      and @sketch.entries[user].term is some(term)
      and @sees_in(term, i)
  })
}

fn Student.can_rework(self, i: Int) -> Bool {
  @sketch.entries[i].term is not none
    and @sources(i).all(source => @sees(source) or @can_rework(source))
}

// Whether it's a rounded value that the student reworks, or a hidden step on the way to one.
fn Student.leads_to_reworked(self, i: Int) -> Bool {
  can_drop = @is_rounded(i) and @can_rework(i)
  if @sees(i) { return can_drop and @drops_shown }

  is_dropped = match @unseen {
    :kept => false
    :dropped_if_met => Student { ..self, prompt: @sketch.text }.sees(i)
    :dropped => true
  }

  (can_drop and is_dropped) or @users(i).any(user => @leads_to_reworked(user))
}

// If value i is a data set that's shown but only picks another, returns the one that it picked.
pub fn Student.picked_by(self, i: Int) -> Int? {
  entry = @sketch.entries[i]
  if entry.sort is not :data_set or @is_rounded(i) or not @sees(i) { return none }
  term = try entry.term
  @sources(i).first_where(source => @sees_in(term, source))
}

// Whether it's a hidden step or a pick that follows from a value which has lost its rounding.
fn Student.follows_reworked(self, i: Int) -> Bool {
  followed: List<Int> = if @picked_by(i) is some(picked) {
    [picked]
  } else if @sees(i) {
    []
  } else {
    @sources(i)
  }

  followed.any(source => {
    if @is_rounded(source) { @drops_rounding(source) } else { @follows_reworked(source) }
  })
}

fn Student.drops_rounding(self, i: Int) -> Bool {
  @can_rework(i) and (@leads_to_reworked(i) or @follows_reworked(i))
}

fn Student.values(self, digits: Digits) -> List<Result> {
  var values = copy @sketch.displayed
  for i, entry in @sketch.entries {
    if @picked_by(i) is some(picked) { values[i] = values[picked] }

    is_reworked = if @is_rounded(i) { @drops_rounding(i) } else { not @sees(i) }
    if is_reworked and entry.term is some(term) {
      var result = term.work(values) catch _ { continue }
      if entry.places is some(places) {
        result.text = if digits is :as_displayed {
          values[i].text
        } else {
          rounded(result, places).text
        }
      }

      values[i] = result
    }
  }

  values
}

// Returns none if the term has no value the long way.
pub fn Student.work(self, term: Term, digits: Digits = :as_displayed) -> Result? {
  term.work(@values(digits)) catch _ { return none }
}

// All that a student may get by making this mistake, starting with its displayed value.
pub fn Student.slips(self, mistake: Term, digits: Digits = :as_displayed) -> List<Result> {
  [false, true].flat_map(drops_shown => {
    Unseen.all.filter_map(unseen => Student { ..self, drops_shown, unseen }.work(mistake, digits))
  })
}

// Whether the long way moves any of rounded value i's numbers further than it may move an answer.
fn Student.moves_too_far(self, i: Int) -> Bool {
  Entry { term: some(term), places: some(places), .. } = @sketch.entries[i] else return false
  displayed = term.work(@sketch.displayed) catch _ { panic("every value has been worked out") }
  long = @values(:as_displayed)[i]
  List.filled_by(long.numbers.size, at => at).any(at => {
    gap = long.numbers[at].sub(displayed.numbers[at]).abs()
    gap.mul(number("10")).compare(displayed.numbers[at].abs()) > 0
      and gap.compare(Fixed { units: Integer.from_int(1), places }.fraction()) > 0
  })
}

// Whether the term quotes such a value, in the branches that these values take.
fn Student.quotes_far(self, term: Term, way: [Result]) -> Bool {
  _ = term.work(way) catch _ { return false }
  if term is :branch(condition, a, b) {
    truth = condition.work(way) catch _ { panic("the term has a value") }
    return @quotes_far(if truth.is_true { a } else { b }, way)
  }

  term.sources().any(i => {
    if @is_rounded(i) { return @moves_too_far(i) }
    if @picked_by(i) is some(picked) { return @quotes_far(:name(picked), way) }
    not @sees(i) and @sketch.entries[i].term is some(words) and @quotes_far(words, way)
  })
}

// Whether the right choice has a number that moves too far, whichever way leads to that choice.
pub fn Student.ends_far_from(self, answer: Term) -> Bool {
  right = answer.work(@sketch.displayed) catch _ { panic("the answer has a value") }
  @quotes_far(answer, @sketch.displayed)
    or (@work(answer)?.text == right.text and @quotes_far(answer, @values(:as_displayed)))
}
