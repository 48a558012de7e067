// The fixed-point numbers that axes, outputs and limits are made of.

pub type Thousandths = Decimal(3)

// With this range, the exact value of an interpolation fits in an i128.
pub type Fixed = Thousandths where -1_000_000 <= it <= 1_000_000

// Returns none for a number that's out of range or would have to be rounded.
pub fn read(word: Str) -> Fixed? { Fixed.of(try Thousandths.read(word)) }

pub fn text(number: Fixed) -> Text { number.text().without_trailing_zeros() }

expect read("-12.50") == -12.5 and text(-12.5) == "-12.5" and text(100) == "100"
expect read("0.0001") is none and read("1000000.001") is none and read("") is none

test "a number reads back as it was written" (number: Fixed) { expect read(text(number)) == number }
