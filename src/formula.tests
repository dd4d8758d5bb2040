fn value_of(text: Str) -> Int {
  formula = parse(text) else panic("{text} is a formula")
  formula.evaluate(Map.of_pairs([("W", 20_000), ("odd_1", 1001)]))
}

expect value_of("12.5") == 1250
expect value_of("-W+0.01") == -19_999
expect value_of("W/2-10") == 9000
expect value_of("3*W/4+odd_1*2-2*0.5") == 16_902
expect value_of("odd_1/2") fails Fault.inexact
expect value_of("H+1") fails Fault.missing("H")
expect value_of("4294967295*W") fails Fault.too_high
expect value_of("-4294967295*W") fails Fault.too_low
expect parse("W-odd_1/2+3")?.names() == ["W", "odd_1"]

test "halves or thirds of a hundredth that add up need no rounding" {
  expect value_of("odd_1/2-0.25/2") == 488
  expect value_of("100/3+2*40/3") == 6000
}

type Small = Int where 1 <= it <= 6
type Hundredths = Int where 0 <= it <= 100_000

data Share { is_subtracted: Bool, factor: Small, value: Hundredths, divisor: Small }

test "a formula has its exact value, and is refused only if that isn't whole" (
  shares: List<Share>,
) {
  var text = "0", sixtieths = 0
  for share in shares {
    (symbol, sign) = if share.is_subtracted { ("-", -1) } else { ("+", 1) }
    text.add("{symbol}{share.factor}*{length.mm(share.value)}/{share.divisor}")
    sixtieths += sign * share.factor * share.value * (60 / share.divisor)
  }

  // One of these last terms makes the total whole.
  for more in 0..60 {
    whole_text = "{text}+{more}*0.01/60"
    if (sixtieths + more) % 60 == 0 {
      expect value_of(whole_text) == (sixtieths + more) / 60
    } else {
      expect value_of(whole_text) fails Fault.inexact
    }
  }
}

test "terms that cancel change nothing, however large their numbers" (
  pairs: List<(u32, u32)>,
  answer: Length,
) {
  terms = pairs.map(((factor, divisor)) => "{factor}*odd_1/{max(divisor, 1)}")
  added = terms.map(term => "+{term}").join("")
  taken = terms.map(term => "-{term}").join("")
  expect value_of("{length.mm(answer)}{added}{taken}") == answer
}

test "text that isn't a sum of simple terms isn't a formula" {
  text = each(
    "",
    "-",
    "W+",
    "W--1",
    "W/0",
    "W/2/2",
    "W*W",
    "1.5*W",
    "2W",
    "(W)",
    "1.234",
    "é",
    "1,5",
    "1e3",
  )
  expect parse(text) is none
}

test "reading and working out a formula never panics, whatever its text" (text: Text) {
  if parse(text) is some(formula) {
    _ = formula.evaluate(Map()) catch _ { 0 }
  }
}
