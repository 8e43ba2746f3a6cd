// The terms that the claims are written in. None of this is compiled.

part of numlit

// The value of a whole literal.
pub spec fn Literal.whole_value(self) -> Int { signed_value(@digits, @radix, @is_negative) }

spec fn signed_value(digits: [u8], radix: Int, is_negative: Bool) -> Int {
  if is_negative { -value_of_digits(digits, radix) } else { value_of_digits(digits, radix) }
}

pub spec fn is_in_range(value: Int, number_type: NumberType) -> Bool {
  match number_type {
    :signed(bits) => -big.power(2, bits - 1) <= value < big.power(2, bits - 1)
    :unsigned(bits) => 0 <= value < big.power(2, bits)
    :whole | :real | :float(_) | :float_of(_) => true
  }
}

// Whether it's about a literal's value, and not its spelling.
pub spec fn Problem.is_misfit(self) -> Bool { self is :out_of_range | :too_small | :inexact }

// Outside the text this is 0, which has no meaning in a literal.
spec fn byte_at(text: [u8], at: Int) -> u8 {
  if 0 <= at < text.size { text[at] } else { 0 }
}

spec fn digit_at(text: [u8], at: Int) -> Int { digit_of(byte_at(text, at)) }

spec fn is_written_at(text: [u8], at: Int, part: [u8]) -> Bool {
  0 <= at and at + part.size <= text.size and text[at..at + part.size] == part
}

spec fn is_word_boundary(source: [u8], at: Int) -> Bool {
  source.get(at) is not some('0'..='9' | 'a'..='z' | 'A'..='Z' | '_')
}

// Whether there's a character of Unicode's category M here.
spec fn is_mark_at(source: [u8], at: Int) -> Bool {
  byte_at(source, at) >= 128
    and source.decode_char(at) is some((character, _))
    and unicode.category(character) is :nonspacing_mark | :spacing_mark | :enclosing_mark
}

// This rules out ASCII's tabs and line breaks too.
spec fn has_no_space(source: [u8], from: Int, to: Int) -> Bool {
  every at in from..to { byte_at(source, at) > ' ' }
}

spec fn digits_of(text: [u8]) -> [u8] { text.filter(byte => digit_of(byte) < 36) }

spec fn has_only_digits_of(radix: Int, text: [u8]) -> Bool {
  every byte in text { digit_of(byte) < radix or digit_of(byte) >= 36 }
}

// The value of an exponent that's written with its marker, or 0 if there's none.
spec fn exponent_of(text: [u8]) -> Int {
  if text.size == 0 { return 0 }
  signed_value(digits_of(text[1..]), 10, text.size > 1 and text[1] == '-')
}

// Whether the scale is the exponent, less what's needed to put the point back among the digits.
spec fn is_exact_scale(
  scale: Int,
  scale_base: Int,
  radix: Int,
  fraction: [u8],
  exponent: [u8],
) -> Bool {
  any step in 1..=5 {
    big.power(scale_base, step) == radix
      and scale == exponent_of(exponent) - step * digits_of(fraction).size
  }
}

proof fn value_of_joined_digits(high: [u8], low: [u8], radix: Int) {
  decreases low.size
  claim value_of_digits(high + low, radix)
    == value_of_digits(high, radix) * big.power(radix, low.size) + value_of_digits(low, radix)

  if low.size > 0 { value_of_joined_digits(high, low[..low.size - 1], radix) }
}

proof fn value_of_zeros(digits: [u8], radix: Int) {
  require every digit in digits { digit == '0' }
  decreases digits.size
  claim value_of_digits(digits, radix) == 0

  if digits.size > 0 { value_of_zeros(digits[..digits.size - 1], radix) }
}

// Each digit after the first at least doubles a number.
proof fn value_is_at_least(digits: [u8], radix: Int) {
  require radix >= 2, digits.size > 0, digits[0] != '0'
  decreases digits.size
  claim value_of_digits(digits, radix) >= big.power(2, digits.size - 1)

  if digits.size > 1 { value_is_at_least(digits[..digits.size - 1], radix) }
}
