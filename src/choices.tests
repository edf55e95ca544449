fn choices(right: Str, wrong: [Str], seed: u64 = 0) -> Choices {
  Choices(right, wrong.map(text => WrongChoice { text, mistake: "got {text}" }), seed)
}

test "each choice keeps its mistake" (seed: u64) {
  expect choices("1", ["2", "3"], seed).items.sorted_by(choice => choice.text[..]) == [
    Choice { text: "1", mistake: none },
    Choice { text: "2", mistake: "got 2" },
    Choice { text: "3", mistake: "got 3" },
  ]
}

test "the right choice is as likely in one place as another" {
  var counts = [0; 4]
  for seed in 0..1000 {
    at = choices("a", ["b", "c", "d"], u64(seed)).items.find_where(choice => choice.mistake is none)
    counts[at else panic("one is right")] += 1
  }

  expect counts.all(count => 200 < count < 300)
}

test "choices that read the same, or are blank, are refused" {
  expect choices("a b", ["c", "a  b"]) fails :same(_, _)
  expect choices("a", ["c", "b", "c"]) fails :same(_, _)
  expect choices("a", [" "]) fails :blank(_)
}

fn different(texts: [Str], count: Size) -> List<Int> {
  find_different(texts.map(text => WrongChoice { text, mistake: "slip" }), count)
}

test "the first wrong choices that read differently are found" {
  expect different(["c", "a", "b"], 2) == [0, 1]
  expect different(["a", "b", "a", "b", "c", "d"], 3) == [0, 1, 4]
  expect different(["a b", "a  b", "A b"], 2) == [0, 2]
  expect different(["a", "a", "b"], 3) == [0, 2]
  expect different([], 1).is_empty()
}
