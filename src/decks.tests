fn deal_out(counts: [Int], budget: Int, seed: u64) -> List<List<Int>> {
  var deck = Deck(copy counts, budget), rng = random.new(seed), hands = List<List<Int>>()
  while deck.deal(edit rng) is some(picks) { hands.push(picks) }
  hands
}

type Few = Int where 1 <= it <= 5

test "a small deck deals every combination once" (a: Few, b: Few, seed: u64) {
  var expected = List<List<Int>>()
  for i in 0..a {
    for j in 0..b { expected.push([i, j]) }
  }

  expect deal_out([a, b], a * b, seed).sorted() == expected
}

test "a template with no draws has one combination" { expect deal_out([], 100, 0).size == 1 }

test "a large deck stops at its budget" (seed: u64) {
  hands = deal_out([Int.max_value(), 3], 20, seed)
  expect hands.size == 20 and hands.all(picks => picks[0] >= 0 and 0 <= picks[1] < 3)
}
