// Every length in the program is a whole number of hundredths of a millimeter.

pub type Millimeters = Decimal(2)

// A kilometer, which no sheet comes near. It keeps the square of a distance from overflowing.
const longest = 100_000_000

// A length or a position as an input file gives it.
pub type Length = Int where -longest <= it <= longest

// Reads millimeters, such as "12.5". Anything finer than a hundredth is refused, and not rounded.
pub fn parse(text: Str) -> Length? {
  // A Decimal may have an exponent, but in a dimension, 1e3 is more likely a slip.
  if text.bytes.any(byte => byte.is_letter()) { return none }
  Length.of((try Millimeters.read(text)).units)
}

// Shows a length in millimeters, with both decimal places.
pub fn mm(hundredths: Int) -> Millimeters { Millimeters.units(hundredths) }

expect parse("12.5") == 1250
expect parse("-0.01") == -1
expect parse("0.005") is none
expect parse("1000000") == 100_000_000
expect parse("-1000000") == -100_000_000
expect parse("1000000.01") is none
expect parse("1e3") is none
expect parse("") is none
expect "{mm(-5)}" == "-0.05"

test "a length reads back as it's shown" (length: Length) { expect parse("{mm(length)}") == length }
