// Picks the digits out of a literal, and works out the number that they spell.

part of numlit

fn digits_in(text: [u8]) -> Text {
  claim result.bytes == digits_of(text)

  var digits = ""
  for byte in text {
    if is_alphanumeric(byte) { digits.push(byte) }
  }

  digits
}

// This many digits fit in an Int, even in radix 36.
const digits_in_an_int = 12

// Splits a long number in halves, since adding one digit at a time would take quadratic time.
fn number_of(digits: [u8], radix: Radix) -> big.Nat {
  decreases digits.size
  claim result.value() == value_of_digits(digits, radix)

  if digits.size <= digits_in_an_int {
    number = digits.parse_digits(radix) else panic("the digits have been checked")
    return big.Nat.from_u64(u64(number))
  }

  middle = digits.size / 2
  proof value_of_joined_digits(digits[..middle], digits[middle..], radix)
  weight = big.Nat.from_u64(u64(radix)).pow(digits.size - middle)
  number_of(digits[..middle], radix).mul(weight).add(number_of(digits[middle..], radix))
}

// Returns the number, unless it has too many digits to fit in this many bits in any radix. So a
// huge literal is refused for a small type without being converted.
fn short_number_of(digits: [u8], radix: Radix, bits: Bits) -> big.Nat? {
  claim match result {
    some(number) => number.value() == value_of_digits(digits, radix)
    none => value_of_digits(digits, radix) >= big.power(2, bits)
  }

  var first = 0
  while first < digits.size - 1 and digits[first] == '0' { first += 1 }

  proof value_of_zeros(digits[..first], radix)
  proof value_of_joined_digits(digits[..first], digits[first..], radix)
  if digits.size - first > bits {
    proof value_is_at_least(digits[first..], radix)
    proof big.power_of_two_is_monotonic(bits, digits.size - first - 1)
    return none
  }

  number_of(digits[first..], radix)
}
