// A literal that has been scanned, the types that it fits in, and its conversions.

part of numlit

pub type Literal {
  // The literal runs from this byte offset in the source up to `end`.
  pub readonly start: Size,
  pub readonly end: Size,
  // Whether the caller said that it's negated. This is kept for a zero too, so -0.0 isn't lost.
  pub readonly is_negative: Bool,
  // The digits as they were written, without the point or any separators.
  pub readonly digits: Text,
  pub readonly radix: Radix,
  // The value is the digits, read as a whole number, times `scale_base` to the power `scale`. That
  // base is 2 if the exponent is declared as binary, and otherwise it's the declared radix.
  pub readonly scale_base: Radix,
  pub readonly scale: big.Integer,
  pub readonly number_type: NumberType,
  // This is empty if the literal has none.
  pub readonly suffix: Text,
}

// Says whether it's written with no point and no exponent, and has no suffix that makes it real.
pub fn Literal.is_whole(self) -> Bool { @number_type.is_whole() }

// Says whether a type can take this literal, as when your checker has inferred one for it. A whole
// type takes the whole numbers in its range, and a float takes what its strictness allows.
pub fn Literal.fits(self, number_type: NumberType) -> Bool {
  claim result == (@number().refusal(number_type) is none)

  @refusal(number_type) is none
}

fn Literal.refusal(self, number_type: NumberType) -> Problem? {
  claim result == @number().refusal(number_type)

  if number_type.is_whole() and not @is_whole() { return :not_whole }
  if number_type.float_type() is some(float) { return @float_refusal(float) }

  has_room = match number_type {
    :signed(bits) => fits_signed(@digits, @radix, @is_negative, bits)
    :unsigned(bits) => fits_unsigned(@digits, @radix, @is_negative, bits)
    else => true  // It's unsized.
  }

  if has_room { none } else { :out_of_range }
}

fn Literal.float_refusal(self, float: FloatType) -> Problem? {
  claim result == @number().float_refusal(float.format, float.strictness)

  rounded = @rounded(float.format) else return :out_of_range
  proof @number().in_units_of(float.format).nearest_decides(rounded.float(), float.format)
  if rounded.rounding == :exact or float.strictness == :lenient { return none }
  if rounded.significand.is_zero() { return :too_small }
  if float.strictness == :exact { :inexact } else { none }
}

// Returns the digits as a number, with no sign and no scale.
pub fn Literal.significand(self) -> big.Nat {
  claim result.value() == value_of_digits(@digits, @radix)

  number_of(@digits, @radix)
}

// Returns the value of a whole literal, and none for any other.
pub fn Literal.to_integer(self) -> big.Integer? {
  claim (result is not none) == @is_whole()
  claim if result is some(integer) { integer.value() == @whole_value() }

  if not @is_whole() { return none }
  big.Integer.from_sign_and_magnitude(@is_negative, @significand())
}

// Returns the bits of the format's nearest value, or none if that would be infinite. The exact
// value is rounded once, and a tie goes to the even significand.
pub fn Literal.float_bits(self, format: FloatFormat) -> FloatBits? {
  spec units = @number().in_units_of(format)
  claim (result is none) == units.overflow(format)
  claim if result is some(bits) {
    any float: Float {
      units.round_to(float, format)
        and bits.pattern.value() == format.encoding(@is_negative, float)
        and bits.rounding == units.rounding_to(float)
    }
  }

  rounded = try @rounded(format)
  FloatBits { pattern: format.pattern_of(@is_negative, rounded), rounding: rounded.rounding }
}

// Returns the F64 that's nearest to the value, or none if that would be infinite. A tie goes to the
// even one, and a value that's too small gives zero.
pub fn Literal.nearest_f64(self) -> F64? {
  magnitude = try @rounded_to_f64()
  if @is_negative { -magnitude } else { magnitude }
}

fn fits_unsigned(digits: [u8], radix: Radix, is_negative: Bool, bits: Bits) -> Bool {
  claim result == is_in_range(signed_value(digits, radix, is_negative), :unsigned(bits))

  magnitude = short_number_of(digits, radix, bits) else return false
  if is_negative { magnitude.is_zero() } else { fits_in_bits(magnitude, bits) }
}

fn fits_signed(digits: [u8], radix: Radix, is_negative: Bool, bits: Bits) -> Bool {
  claim result == is_in_range(signed_value(digits, radix, is_negative), :signed(bits))

  magnitude = short_number_of(digits, radix, bits) else return false
  if not is_negative { return fits_in_bits(magnitude, bits - 1) }

  // The negative side holds one number more.
  one_less = magnitude.checked_sub(big.Nat.from_u64(1)) else return true
  fits_in_bits(one_less, bits - 1)
}

fn fits_in_bits(number: big.Nat, bits: Int) -> Bool {
  require bits >= 0
  claim result == (number.value() < big.power(2, bits))

  number.bit_length() <= bits
}
