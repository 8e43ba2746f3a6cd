// Shows that rounding to the nearest step, where the steps are as far apart as the format's values
// are around the number, finds the nearest of all its values.

part of numlit

spec fn Rounded.float(self) -> Float {
  Float { exponent: @exponent, significand: @significand.value() }
}

spec fn Units.give(self, answer: Rounded?, format: FloatFormat) -> Bool {
  rounded = answer else return @overflow(format)
  not @overflow(format)
    and @round_to(rounded.float(), format)
    and rounded.rounding == @rounding_to(rounded.float())
}

spec fn is_nearest_quotient(quotient: Int, dividend: Int, divisor: Int) -> Bool {
  twice = 2 * (quotient * divisor - dividend).abs()
  divisor > 0 and (twice < divisor or (twice == divisor and quotient % 2 == 0))
}

spec fn FloatFormat.leading_bit(self) -> Int {
  claim result >= 2 and result % 2 == 0

  big.power(2, @fraction_bits())
}

spec fn Units.step(self, shift: Int) -> Int { @denominator * big.power(2, shift) }

// Whether the format's values are 2^shift units apart around this magnitude.
spec fn Units.have_shift(self, format: FloatFormat, shift: Int) -> Bool {
  shift >= 0
    and @denominator > 0
    and 0 <= @numerator < 2 * format.leading_bit() * @step(shift)
    and (shift == 0 or @numerator >= format.leading_bit() * @step(shift))
}

proof fn product_grows(low: Int, high: Int, factor: Int) {
  require factor > 0
  claim if low <= high { low * factor <= high * factor }
  claim if low < high { low * factor + factor <= high * factor }
}

proof fn length_compares(number: Int, length: Int, bits: Int) {
  require bits >= 0, length >= 0, number < big.power(2, length)
  require length == 0 or big.power(2, length - 1) <= number
  claim (length > bits) == (number >= big.power(2, bits))
  claim (length > bits + 1) == (number >= 2 * big.power(2, bits))
}

proof fn Units.length_gives_shift(self, format: FloatFormat, length: Int) {
  require @numerator >= 0, @denominator > 0, length >= 0
  require @numerator / @denominator < big.power(2, length)
  require length == 0 or big.power(2, length - 1) <= @numerator / @denominator

  spec shift = max(length - format.fraction_bits() - 1, 0)
  claim @have_shift(format, shift)

  big.exponents_add(2, format.fraction_bits(), shift)
  big.power_of_two_is_monotonic(length, format.fraction_bits() + shift + 1)
}

proof fn quotient_beats(quotient: Int, dividend: Int, divisor: Int, other: Int) {
  require is_nearest_quotient(quotient, dividend, divisor)

  spec ours = (quotient * divisor - dividend).abs()
  spec theirs = (other * divisor - dividend).abs()
  claim other == quotient or ours < theirs or (ours == theirs and quotient % 2 == 0)
  claim if dividend <= other * divisor { quotient <= other }
  claim if dividend >= other * divisor { quotient >= other }
  claim if other % 2 == 0 {
    (quotient >= other) == (2 * dividend >= 2 * other * divisor - divisor)
  }
}

// A value is either a whole number of steps, or else below all those that have this shift.
proof fn Units.steps_beat(
  self,
  format: FloatFormat,
  shift: Int,
  steps: Int,
  float: Float,
  other: Float,
) {
  require @have_shift(format, shift), is_nearest_quotient(steps, @numerator, @step(shift))
  require float.units() == steps * big.power(2, shift), format.has(other)
  require steps % 2 != 0 or float.significand % 2 == 0
  claim @prefer(float, other)

  other_shift = max(other.exponent, 1) - 1
  if other_shift >= shift {
    other_steps = other.significand * big.power(2, other_shift - shift)
    big.exponents_add(2, other_shift - shift, shift)
    quotient_beats(steps, @numerator, @step(shift), other_steps)
  } else {
    big.power_of_two_is_monotonic(other_shift + 1, shift)
    product_grows(other.significand, 2 * format.leading_bit(), big.power(2, other_shift))
    product_grows(2 * big.power(2, other_shift), big.power(2, shift), format.leading_bit())
    product_grows(other.units(), format.leading_bit() * big.power(2, shift), @denominator)
    quotient_beats(steps, @numerator, @step(shift), format.leading_bit())
  }
}

proof fn Units.steps_show_overflow(self, format: FloatFormat, shift: Int, steps: Int) {
  require @have_shift(format, shift), is_nearest_quotient(steps, @numerator, @step(shift))

  spec top = format.top_finite_exponent() - 1
  spec leading = format.leading_bit()
  claim top >= 1
  claim @overflow(format) == (shift > top or (shift == top and steps >= 2 * leading))

  if shift > top {
    big.power_of_two_is_monotonic(top + 1, shift)
  } else if shift < top {
    big.power_of_two_is_monotonic(shift + 1, top)
  } else {
    quotient_beats(steps, @numerator, @step(shift), 2 * leading)
  }
}

proof fn Units.steps_give_float(self, format: FloatFormat, shift: Int, steps: Int, float: Float) {
  require @have_shift(format, shift), is_nearest_quotient(steps, @numerator, @step(shift))
  require if steps >= 2 * format.leading_bit() {
    float.exponent == shift + 2 and float.significand == steps / 2
  } else {
    float.exponent == (if steps >= format.leading_bit() { shift + 1 } else { 0 })
      and float.significand == steps
  }

  claim @overflow(format) == (float.exponent > format.top_finite_exponent())
  claim @overflow(format) or @round_to(float, format)
  claim @error_of(float) == steps * @step(shift) - @numerator

  quotient_beats(steps, @numerator, @step(shift), format.leading_bit())
  quotient_beats(steps, @numerator, @step(shift), 2 * format.leading_bit())
  prove float.units() == steps * big.power(2, shift)
  @steps_show_overflow(format, shift, steps)
  prove every other: Float {
    if format.has(other) { @prefer(float, other) }
  } by {
    @steps_beat(format, shift, steps, float, other)
  }
}

proof fn power_is_at_least(base: Int, doublings: Int, exponent: Int) {
  require doublings >= 0, exponent >= 0, big.power(2, doublings) <= base
  decreases exponent
  claim big.power(2, exponent * doublings) <= big.power(base, exponent)

  if exponent == 0 { return }
  power_is_at_least(base, doublings, exponent - 1)
  big.exponents_add(2, (exponent - 1) * doublings, doublings)
}

proof fn Number.large_scale_overflows(self, format: FloatFormat, doublings: Int) {
  require @significand > 0, doublings >= 1, big.power(2, doublings) <= @base
  require @scale * doublings > format.bias()
  claim @in_units_of(format).overflow(format)

  places = format.bias() - 1 + format.fraction_bits()
  top = format.top_finite_exponent() - 1
  power_is_at_least(@base, doublings, @scale)
  big.power_of_two_is_monotonic(format.bias() + 1, @scale * doublings)
  product_grows(
    big.power(2, format.bias() + 1),
    @significand * big.power(@base, @scale),
    big.power(2, places),
  )
  big.exponents_add(2, format.bias() + 1, places)
  big.exponents_add(2, format.fraction_bits() + 1, top)
}

proof fn Number.small_scale_vanishes(self, format: FloatFormat, length: Int, doublings: Int) {
  require length >= 0, 0 < @significand < big.power(2, length)
  require doublings >= 1, big.power(2, doublings) <= @base
  require -@scale * doublings > length + format.unit_places()
  claim @in_units_of(format).vanish()

  power_is_at_least(@base, doublings, -@scale)
  big.power_of_two_is_monotonic(length + format.unit_places() + 1, -@scale * doublings)
  big.exponents_add(2, length, format.unit_places())
}

proof fn Units.half_rounds_to_zero(self, format: FloatFormat) {
  require 0 <= 2 * @numerator <= @denominator, @denominator > 0
  claim not @overflow(format) and @round_to(Float { exponent: 0, significand: 0 }, format)
}

proof fn Number.extremes_need_no_division(self, format: FloatFormat, length: Int, doublings: Int) {
  require length >= 0, 0 <= @significand < big.power(2, length)
  require doublings >= 1, big.power(2, doublings) <= @base

  spec units = @in_units_of(format)
  spec is_tiny = @significand == 0 or -@scale * doublings > length + format.unit_places()
  claim if @significand > 0 and @scale * doublings > format.bias() { units.overflow(format) }
  claim if is_tiny {
    not units.overflow(format)
      and units.round_to(Float { exponent: 0, significand: 0 }, format)
      and units.rounding_to(Float { exponent: 0, significand: 0 })
        == (if @significand == 0 { :exact } else { :down })
  }

  if @significand > 0 and @scale * doublings > format.bias() {
    @large_scale_overflows(format, doublings)
  }

  if @significand > 0 and is_tiny { @small_scale_vanishes(format, length, doublings) }
  if is_tiny { units.half_rounds_to_zero(format) }
}

// The nearest value shows whether a magnitude is exact, and whether it vanishes.
proof fn Units.nearest_decides(self, float: Float, format: FloatFormat) {
  require @numerator >= 0, @denominator > 0, @round_to(float, format)
  claim @are_a_value_of(format) == (@error_of(float) == 0)
  claim @vanish() == (float.significand == 0 and @error_of(float) != 0)

  // Zero is only the nearest if the smallest subnormal is no nearer.
  prove @prefer(float, Float { exponent: 0, significand: 1 })
}
