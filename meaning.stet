// The terms that the claims are written in. None of this is compiled.

part of numlit

// The value of a whole literal.
pub spec fn Literal.whole_value(self) -> Int { signed_value(@digits, @radix, @is_negative) }

spec fn signed_value(digits: [u8], radix: Int, is_negative: Bool) -> Int {
  if is_negative { -value_of_digits(digits, radix) } else { value_of_digits(digits, radix) }
}

pub spec fn is_in_range(value: Int, number_type: NumberType) -> Bool {
  match number_type {
    :signed(bits) => -big.power(2, bits - 1) <= value < big.power(2, bits - 1)
    :unsigned(bits) => 0 <= value < big.power(2, bits)
    :whole | :real | :float(_) => true
  }
}

proof fn value_of_joined_digits(high: [u8], low: [u8], radix: Int) {
  decreases low.size
  claim value_of_digits(high + low, radix)
    == value_of_digits(high, radix) * big.power(radix, low.size) + value_of_digits(low, radix)

  if low.size > 0 { value_of_joined_digits(high, low[..low.size - 1], radix) }
}

proof fn value_of_zeros(digits: [u8], radix: Int) {
  require every digit in digits { digit == '0' }
  decreases digits.size
  claim value_of_digits(digits, radix) == 0

  if digits.size > 0 { value_of_zeros(digits[..digits.size - 1], radix) }
}

// Each digit after the first at least doubles a number.
proof fn value_is_at_least(digits: [u8], radix: Int) {
  require radix >= 2, digits.size > 0, digits[0] != '0'
  decreases digits.size
  claim value_of_digits(digits, radix) >= big.power(2, digits.size - 1)

  if digits.size > 1 { value_is_at_least(digits[..digits.size - 1], radix) }
}
