// The choices of a multiple-choice question.
import random
import ./looks { look }

// `mistake` is the label of the mistake that leads to this choice. The right choice has none.
pub data Choice { text: Text, mistake: Text? }

pub data WrongChoice { text: Text, mistake: Text }

pub type Unusable = blank(Choice) | same(Choice, Choice)

pub type Choices { pub readonly items: List<Choice> }
  // No two choices read the same.
  claim every j in 0..@items.size {
    every i in 0..j { look(@items[i].text) != look(@items[j].text) }
  }
  // Exactly one is marked right.
  claim @items.count(choice => choice.mistake is none) == 1

// Whether these are the right choice, marked right, and all the wrong ones, marked wrong.
pub spec fn Choices.offers(self, right: Text, wrong: [WrongChoice]) -> Bool {
  @items.size == wrong.size + 1
    and @items.has(Choice { text: right, mistake: none })
    and every choice in wrong {
      @items.has(Choice { text: choice.text, mistake: choice.mistake })
    }
    and @is_among(right, wrong)
}

// Whether each of these is the right choice, marked right, or a wrong one, marked wrong.
pub spec fn Choices.is_among(self, right: Text, wrong: [WrongChoice]) -> Bool {
  every item in @items {
    if item.mistake is none {
      item.text == right
    } else {
      any choice in wrong { choice.text == item.text }
    }
  }
}

// Puts the choices in an order that depends only on the seed.
pub fn Choices.new(right: Text, wrong: [WrongChoice], seed: u64) -> Choices {
  claim if succeeds { result.offers(right, wrong) }

  var rng = random.new(seed), shuffled = copy wrong
  rng.shuffle(edit shuffled)
  var items = shuffled.map(choice => Choice { text: choice.text, mistake: choice.mistake })
  items.insert(rng.below(items.size + 1), Choice { text: right, mistake: none })

  looks = items.map(choice => look(choice.text))
  for j, text in looks {
    invariant every b in 0..j {
      every a in 0..b { looks[a] != looks[b] }
    }

    if text.is_empty() { fail Unusable.blank(items[j]) }
    if looks[..j].find(text) is some(i) { fail Unusable.same(items[i], items[j]) }
  }

  Choices { items }
}

// Whether the one at this position reads unlike all the earlier ones.
pub spec fn is_new(wrong: [WrongChoice], at: Int) -> Bool {
  0 <= at < wrong.size and every i in 0..at { look(wrong[i].text) != look(wrong[at].text) }
}

// Whether these positions are in order, and skip just the ones that read the same as an earlier
// one.
pub spec fn are_first_new(positions: [Int], wrong: [WrongChoice]) -> Bool {
  every k, at in positions {
    is_new(wrong, at) and (every j in 0..k { positions[j] < at }) and every i in 0..at {
      if is_new(wrong, i) { positions.has(i) }
    }
  }
}

// Returns the positions of the first `count` that read differently, or of as many as there are.
pub fn find_different(wrong: [WrongChoice], count: Int) -> List<Int> {
  require count >= 0
  claim are_first_new(result, wrong) and result.size <= count
  claim result.size == count or every i in 0..wrong.size {
    if is_new(wrong, i) { result.has(i) }
  }

  var found = List<Int>(), seen = Set<Text>()
  for at, choice in wrong {
    invariant found.size <= count and every i in found { i < at }
    invariant every text: Text {
      seen.has(text) == any i in 0..at { look(wrong[i].text) == text }
    }

    invariant every i in 0..at {
      if is_new(wrong, i) { found.has(i) }
    }

    if found.size == count { break }
    if seen.add(look(choice.text)) { found.push(at) }
  }

  found
}
