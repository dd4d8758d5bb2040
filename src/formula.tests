fn value_of(text: Str) -> Int {
  formula = parse(text) else panic("{text} is a formula")
  formula.evaluate(Map.of_pairs([("W", 20_000), ("odd_1", 1001)]))
}

expect value_of("12.5") == 1250
expect value_of("-W+0.01") == -19_999
expect value_of("W/2-10") == 9000
expect value_of("3*W/4+odd_1*2-2*0.5") == 16_902
expect value_of("odd_1/2") fails Fault.inexact
expect value_of("H+1") fails Fault.missing("H")
expect value_of("4294967295*W") fails Fault.out_of_range
expect parse("W-odd_1/2+3")?.names() == ["W", "odd_1"]

test "halves or thirds of a hundredth that add up need no rounding" {
  expect value_of("odd_1/2-0.25/2") == 488
  expect value_of("100/3+2*40/3") == 6000
}

test "anything else isn't a formula" {
  text = each(
    "",
    "-",
    "W+",
    "W--1",
    "W/0",
    "W/2/2",
    "W*W",
    "1.5*W",
    "2W",
    "(W)",
    "1.234",
    "é",
    "1,5",
    "1e3",
  )
  expect parse(text) is none
}

test "no text makes it panic" (text: Text) {
  if parse(text) is some(formula) {
    _ = formula.evaluate(Map()) catch _ { 0 }
  }
}
