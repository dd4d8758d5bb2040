// A length that depends on the size ordered, such as W/2-10 or H-2*thickness. It's a sum of terms.
// Each is a number or a name, which may be multiplied and then divided by whole numbers.
import big { Integer }
import ./length { Length }

pub type Formula { pub readonly text: Text, terms: List<Term> }

data Term { is_subtracted: Bool, factor: u32, quantity: Quantity, divisor: u32 } where divisor > 0

type Quantity = number(Length) | dimension(Text)

// Why a formula has no value for a size.
pub type Fault = missing(name: Text) | inexact | too_high | too_low

// `written` is the formula that has the fault.
pub fn Fault.reason(self, written: Str) -> Text {
  match self {
    :missing(name) => "{name} isn't given"
    :inexact => "{written} doesn't come to a whole number of hundredths"
    :too_high => "{written} comes to more than 1000000 mm"
    :too_low => "{written} comes to less than -1000000 mm"
  }
}

const signs = ascii_set("+-")

pub fn is_dimension_name(text: Str) -> Bool {
  text.bytes.first() is some(first)
    and first.is_letter()
    and text.bytes.all(byte => byte.is_letter() or byte.is_digit() or byte == '_')
}

pub fn parse(text: Str) -> Formula? {
  var terms = List<Term>(), is_subtracted = text.starts_with("-")
  var rest = text.trim_prefix("-")
  while rest.find_in(signs) is some(at) {
    terms.push(try parse_term(rest[..at], is_subtracted))
    is_subtracted = rest[at] == '-'
    rest = rest[at + 1..]
  }

  terms.push(try parse_term(rest, is_subtracted))
  Formula { text, terms }
}

fn parse_term(text: Str, is_subtracted: Bool) -> Term? {
  (product, divisor_text) = text.cut('/')
  divisor = try whole_number(divisor_text else "1")
  if divisor == 0 { return none }

  (first, rest) = product.cut('*')
  second = rest else "1"
  (factor, quantity) = if whole_number(second) is some(factor) {
    (factor, try parse_quantity(first))
  } else {
    (try whole_number(first), try parse_quantity(second))
  }

  Term { is_subtracted, factor, quantity, divisor }
}

fn whole_number(text: Str) -> u32? { u32.of(try text.to_u64()) }

fn parse_quantity(text: Str) -> Quantity? {
  if is_dimension_name(text) { :dimension(text) } else { :number(try length.parse(text)) }
}

// The names of the dimensions that the formula uses.
pub fn Formula.names(self) -> List<Text> {
  @terms.filter_map(term => if term.quantity is :dimension(name) { name } else { none })
}

// Nothing is rounded. The terms are added as fractions, and a total that doesn't come to whole
// hundredths is a Fault.
pub fn Formula.evaluate(self, dimensions: Map<Text, Length>) -> Length {
  var numerator = Integer.from_int(0), denominator = Integer.from_int(1)
  for term in @terms {
    value = match term.quantity {
      :number(value) => value
      :dimension(name) => dimensions.get(name) else fail Fault.missing(name)
    }

    product = Int(term.factor) * if term.is_subtracted { -value } else { value }
    numerator = numerator.mul_int(term.divisor).add(denominator.mul_int(product))
    denominator = denominator.mul_int(term.divisor)
  }

  total = numerator.div_rem_truncated(denominator) else panic("no divisor is 0")
  if not total.remainder.is_zero() { fail Fault.inexact }

  if total.quotient.to_int() is some(hundredths) and Length.of(hundredths) is some(value) {
    return value
  }

  fail if total.quotient.negative { Fault.too_low } else { Fault.too_high }
}
