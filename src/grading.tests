import ./helpers { fixed, number }

fn one_way(displayed: Fraction) -> Worked { Worked { displayed, long_way: none } }

fn key(answer: Str, places: Places, percent: Str, mistakes: [Str] = []) -> Key {
  listed = mistakes.map(text => Mistake { label: text, value: one_way(number(text)) })
  Key(one_way(number(answer)), places, fixed(percent), listed)
}

fn range(answer: Str, places: Places, percent: Str) -> Text {
  accepted = key(answer, places, percent).range
  "{accepted.low} to {accepted.high}"
}

test "a percentage becomes a range" {
  expect range("50", 1, "2") == "49.000 to 51.000"
  expect range("-50", 1, "0.5") == "-50.250 to -49.750"
  expect range("1.23456", 2, "1") == "1.2222 to 1.2470"
  expect range("0", 0, "5") == "0.00 to 0.00"
}

test "the range stretches to the rounded answer" {
  expect range("0.0251", 2, "2") == "0.0245 to 0.0300"
  expect range("-0.004", 2, "0") == "-0.0040 to 0.0000"

  // A student who keeps a third place types 1.256.
  expect range("1.2564", 2, "0") == "1.2560 to 1.2600"
}

test "a mistake on an end of the range is accepted, and one just past it isn't" {
  expect key("50", 1, "2", ["60", "51"]) fails MistakeAccepted { label: "51" }
  expect key("50", 1, "2", ["49"]) fails MistakeAccepted { label: "49" }
  expect key("50", 1, "2", ["48.9", "51.05", "-50"]).mistakes.size == 3
}

test "a mistake that rounds into the range is accepted" {
  expect key("50", 1, "2", ["51.04"]) fails MistakeAccepted { .. }

  // The range ends at 1.2562. This is 1.26 to two places, but 1.256 to three.
  expect key("1.142", 2, "10", ["1.2564"]) fails MistakeAccepted { .. }
}

fn both_ways(displayed: Str, long_way: Str) -> Worked {
  Worked { displayed: number(displayed), long_way: Frozen.of(number(long_way)) }
}

fn stretched(long_way: Str) -> Text {
  accepted = range_for_both(both_ways("50", long_way), 1, fixed("2"))
  "{accepted.low} to {accepted.high}"
}

test stretched {
  "50.9"     => "49.000 to 51.000"
  "51.02"    => "49.000 to 51.020"
  "51.0201"  => "49.000 to 51.021"
  "51.0251"  => "49.000 to 51.030"
  "51.06"    => "49.000 to 51.100"
  "48.97009" => "48.970 to 51.000"
  "-0.04"    => "-0.040 to 51.000"
}

test "a mistake is accepted if either way of working it is in the stretched range" {
  answer = both_ways("50", "53")
  inside = each(both_ways("52", "60"), both_ways("60", "52"), both_ways("60", "53.04"))
  expect Key(answer, 1, fixed("2"), [Mistake { label: "", value: inside }]) fails MistakeAccepted {
    ..,
  }

  outside = both_ways("48.9", "53.05")
  expect Key(answer, 1, fixed("2"), [Mistake { label: "", value: outside }]) succeeds
}

type Small = Int where -3000 <= it <= 3000
type Few = Int where 0 <= it <= 3

test "no rounding of a usable mistake is in the range" (
  answer: Small,
  gap: i8,
  places: Few,
  percent: Few,
) {
  right = Fraction.of_int(answer).div(number("700"))
  wrong = right.add(Fraction.of_int(gap).div(number("1300")))
  made = Key(one_way(right), places, fixed("{percent}"), [
    Mistake { label: "", value: one_way(wrong) },
  ]) catch _ {
    return
  }

  typed = wrong.round(each(places..12)).fraction()
  expect typed.compare(made.range.low.fraction()) < 0
    or typed.compare(made.range.high.fraction()) > 0
}

test "every rounding of the answer is in the range" (answer: Small, places: Few, percent: Few) {
  right = Fraction.of_int(answer).div(number("700"))
  accepted = Key(one_way(right), places, fixed("{percent}"), []).range
  typed = right.round(each(places..12)).fraction()
  expect typed.compare(accepted.low.fraction()) >= 0
    and typed.compare(accepted.high.fraction()) <= 0
}

type Tenths = Int where 0 <= it <= 300

test "the long way may move an answer as far as the limit, and no further" (
  answer: Small,
  places: Few,
  tenths: Tenths,
) {
  displayed = Fraction.of_int(answer).div(number("70"))
  tolerance = fixed("{tenths / 10}.{tenths % 10}")
  var limit = number("0.1").pow(Fraction.of_int(places))
  for percent in [tolerance.fraction(), number("10")] {
    share = displayed.abs().mul(percent).div(number("100"))
    if share.compare(limit) > 0 { limit = share }
  }

  factor = number(each("0", "0.5", "0.999999", "1", "1.000001", "2"))
  long = displayed.add(limit.mul(factor).mul(number(each("1", "-1"))))
  is_kept = Key(Worked { displayed, long_way: Frozen.of(long) }, places, tolerance, []) succeeds
  expect is_kept == (factor.compare(number("1")) <= 0)
}
