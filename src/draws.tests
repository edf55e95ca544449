import scan
import ./helpers { fixed }

fn parse(text: Str) -> Draw {
  var input = scan.new(text)
  Draw.parse(edit input)
}

fn options(text: Str) -> Text {
  draw = parse(text) catch e { return e.message }
  List.filled_by(draw.option_counts()[0], pick => draw.options.number(pick).text()).join(" ")
}

test "a range has its ends' places, and never passes its end" {
  expect options("from -1 to 2") == "-1 0 1 2"
  expect options("from 0.8 to 1.1") == "0.8 0.9 1.0 1.1"
  expect options("from 1 to 1.6 step 0.25") == "1.00 1.25 1.50"
  expect options("from 5 to 5") == "5"
}

test "listed options keep their own places" {
  expect options("from 0.10, 0.05, 1") == "0.10 0.05 1"
  expect parse(`from "a, b", "c"`).value([0]) == :words("a, b")
}

test "a list has a pick for each value" {
  draw = parse("3 values from 10 to 14")
  expect draw.option_counts() == [5, 5, 5]
  expect draw.value([4, 0, 4]) == :list([fixed("14"), fixed("10"), fixed("14")])
}

test "slips in a draw are explained" {
  expect options("from 3 to 1") == "the range ends below its start"
  expect options(each("from 1 to 3 step 0", "from 1 to 3 step -1")) == "the step has to be above 0"
  expect options("from 0 to 9223372036854775807") == "the range has too many steps to count"
  expect options("from 500, 1,000") == "put a space after each comma, and none inside a number"
  expect options("0 values from 1 to 3") == "a list has 1 to 10,000 values"
  expect options(`2 values from "a"`) == "a list can only hold numbers"
  expect options("between 1 and 3") == "expected 'from' at 'between 1 and 3'"
}
