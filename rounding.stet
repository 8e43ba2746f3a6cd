// Rounds a literal's exact value to a float format.

part of numlit

// A finite magnitude of some format. The exponent is biased, and the significand has its leading
// bit.
data Rounded { exponent: Size, significand: big.Nat, rounding: Rounding }

fn Rounded.zero(rounding: Rounding) -> Rounded {
  Rounded { exponent: 0, significand: big.Nat.zero(), rounding }
}

// Works with whole numbers alone. Returns none if the literal rounds to infinity.
fn Literal.rounded(self, format: FloatFormat) -> Rounded? {
  claim @number().in_units_of(format).give(result, format)

  significand = @significand()
  proof @number()
    .extremes_need_no_division(format, significand.bit_length(), doublings_in(@scale_base))
  if significand.is_zero() { return Rounded.zero(:exact) }

  scale = @workable_scale(format, significand.bit_length())
    else return if @scale.negative { Rounded.zero(:down) } else { none }
  base = big.Nat.from_u64(u64(@scale_base))
  numerator = significand.mul(base.pow(max(scale, 0))).shl(format.unit_places())
  format.round(numerator, base.pow(max(-scale, 0)))
}

// Gives the same magnitude as `@rounded(:size(64))`, but has `big` round it. This second way stays
// because it's about 7 times as fast for 42 or 1.5, 4 times for 6.02e23 and 1.5 times for 0.1e-300.
// It isn't proved, so a test compares the two.
fn Literal.rounded_to_f64(self) -> F64? {
  significand = @significand()
  if significand.is_zero() { return 0.0 }

  scale = @workable_scale(:size(64), significand.bit_length())
    else return if @scale.negative { 0.0 } else { none }
  power = big.Integer.from_int(@scale_base).pow(scale.abs())
  whole = significand.to_integer()
  if scale >= 0 { whole.mul(power).to_float() } else { whole.divide_to_float(power) }
}

// Returns the scale, unless it's so far from zero that a significand with this many bits is sure to
// round to zero or to infinity. So 1e999999999999 is never worked out in full.
fn Literal.workable_scale(self, format: FloatFormat, length: Size) -> Int? {
  scale = try @scale.to_int()
  doublings = i128(scale) * doublings_in(@scale_base)
  if doublings > format.bias() or -doublings > length + format.unit_places() { none } else { scale }
}

// Returns the logarithm to base 2, rounded down.
fn doublings_in(radix: Radix) -> Int {
  claim 1 <= result <= 5 and big.power(2, result) <= radix

  match radix {
    2..=3 => 1
    4..=7 => 2
    8..=15 => 3
    16..=31 => 4
    else => 5
  }
}

// Rounds a fraction of units, or returns none if it rounds to infinity.
fn FloatFormat.round(self, numerator: big.Nat, denominator: big.Nat) -> Rounded? {
  require not denominator.is_zero()

  spec units = Units { numerator: numerator.value(), denominator: denominator.value() }
  claim units.give(result, self)

  // Around this fraction, the format's values are 2^shift units apart.
  precision = @fraction_bits() + 1
  length = divide(numerator, denominator).quotient.bit_length()
  shift = max(length - precision, 0)
  proof units.length_gives_shift(self, length)
  (steps, rounding) = nearest_quotient(numerator, denominator.shl(shift))

  spec count = steps.value()
  proof length_compares(count, steps.bit_length(), @fraction_bits())

  // Rounding up may have carried into one more bit.
  rounded = if steps.bit_length() > precision {
    Rounded { exponent: shift + 2, significand: steps.shr(1), rounding }
  } else if steps.bit_length() == precision {
    Rounded { exponent: shift + 1, significand: steps, rounding }
  } else {
    Rounded { exponent: 0, significand: steps, rounding }
  }

  proof units.steps_give_float(self, shift, count, rounded.float())
  if rounded.exponent > 2 * @bias() { none } else { rounded }
}

// A tie goes to the even quotient.
fn nearest_quotient(dividend: big.Nat, divisor: big.Nat) -> (big.Nat, Rounding) {
  require not divisor.is_zero()
  claim is_nearest_quotient(result.0.value(), dividend.value(), divisor.value())
  claim (result.1 == :exact) == (result.0.value() * divisor.value() == dividend.value())
  claim (result.1 == :up) == (result.0.value() * divisor.value() > dividend.value())

  big.NatDivision { quotient, remainder } = divide(dividend, divisor)
  if remainder.is_zero() { return (quotient, :exact) }

  past_half = remainder.shl(1).compare(divisor)
  if past_half > 0 or (past_half == 0 and quotient.is_odd()) {
    (quotient.add(big.Nat.from_u64(1)), :up)
  } else {
    (quotient, :down)
  }
}

fn divide(dividend: big.Nat, divisor: big.Nat) -> big.NatDivision {
  require not divisor.is_zero()

  dividend.div_rem(divisor) else never
}
