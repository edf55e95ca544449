// Deals combinations of picks in a random order. If the budget covers them all, it deals each just
// once, so that a pool which comes up short has really run out.
import random { Rng }

pub type Deck {
  option_counts: List<Int>,
  deals_all: Bool,
  pub readonly dealt: Int = 0,
  limit: Int,

  // A Fisher-Yates shuffle that's done as it goes. A position that isn't here holds its own number.
  moved: Map<Int, Int> = Map(),
}

pub fn Deck.new(take option_counts: List<Int>, budget: Int) -> Deck {
  if combinations(option_counts) is some(total) and total <= budget {
    return Deck { option_counts, deals_all: true, limit: total }
  }

  Deck { option_counts, deals_all: false, limit: budget }
}

// Returns none if there are too many to count.
fn combinations(option_counts: [Int]) -> Int? {
  var total = 1
  for count in option_counts { total = try total.checked_mul(count) }
  total
}

pub fn Deck.has_dealt_all(self) -> Bool { @deals_all and @dealt == @limit }

pub fn Deck.deal(edit self, edit rng: Rng) -> List<Int>? {
  if @dealt >= @limit { return none }

  top = @dealt
  @dealt += 1
  if not @deals_all { return @option_counts.map(count => rng.below(count)) }

  at = rng.between(top, @limit - 1)
  var combination = @moved.get(at) else at
  @moved[at] = @moved.get(top) else top
  _ = @moved.swap_remove(top)

  var picks = List<Int>()
  for count in @option_counts {
    picks.push(combination % count)
    combination /= count
  }

  picks
}
