// What number a literal stands for, and which types take it. None of this is compiled.

part of numlit

// Its magnitude is the significand times the base to the power of the scale.
pub spec data Number { is_negative: Bool, is_whole: Bool, significand: Int, base: Int, scale: Int }

pub spec fn Literal.number(self) -> Number {
  Number {
    is_negative: @is_negative,
    is_whole: @is_whole(),
    significand: value_of_digits(@digits, @radix),
    base: @scale_base,
    scale: @scale.value(),
  }
}

pub spec fn Number.first_fit(self, number_types: [NumberType]) -> NumberType? {
  number_types.first_where(number_type => @refusal(number_type) is none)
}

pub spec fn Number.last_refusal(self, number_types: [NumberType]) -> Problem? {
  @refusal(try number_types.last())
}

// Why a type doesn't take the number, or none if it does.
pub spec fn Number.refusal(self, number_type: NumberType) -> Problem? {
  opaque

  claim result is none | some(:not_whole | :out_of_range | :too_small | :inexact)
  claim (result == :not_whole) == (number_type.is_whole() and not @is_whole)

  match number_type {
    :whole | :signed(_) | :unsigned(_) => {
      if not @is_whole { return :not_whole }
      value = if @is_negative { -@significand } else { @significand }
      if is_in_range(value, number_type) { none } else { :out_of_range }
    }
    :real => none
    :float(size) => @float_refusal(:size(size), :lenient)
    :float_of(float) => @float_refusal(float.format, float.strictness)
  }
}

spec fn Number.float_refusal(self, format: FloatFormat, strictness: Strictness) -> Problem? {
  units = @in_units_of(format)
  if units.overflow(format) { return :out_of_range }
  if strictness != :lenient and units.vanish() { return :too_small }
  if strictness == :exact and not units.are_a_value_of(format) { return :inexact }
  none
}

// A magnitude, as an exact multiple of some format's smallest subnormal.
pub spec data Units { numerator: Int, denominator: Int }

// `big.power` is 1 if its exponent is negative, so the scale only counts on one side.
pub spec fn Number.in_units_of(self, format: FloatFormat) -> Units {
  bias = big.power(2, format.exponent_bits() - 1) - 1
  units_in_one = big.power(2, bias - 1 + format.fraction_bits())
  Units {
    numerator: @significand * big.power(@base, @scale) * units_in_one,
    denominator: big.power(@base, -@scale),
  }
}

// A float's magnitude. The exponent is biased, and the significand has its leading bit.
pub spec data Float { exponent: Int, significand: Int }

spec fn Float.units(self) -> Int { @significand * big.power(2, max(@exponent, 1) - 1) }

spec fn FloatFormat.top_finite_exponent(self) -> Int { big.power(2, @exponent_bits()) - 2 }

// Whether this is one of the format's finite magnitudes.
spec fn FloatFormat.has(self, float: Float) -> Bool {
  leading_bit = big.power(2, @fraction_bits())
  0 <= float.exponent <= @top_finite_exponent()
    and 0 <= float.significand < 2 * leading_bit
    and (float.exponent > 0) == (float.significand >= leading_bit)
}

// How far a float is above this magnitude, times the denominator.
spec fn Units.error_of(self, float: Float) -> Int { float.units() * @denominator - @numerator }

// Whether no value of the format is nearer, and this one is even if another is as near.
pub spec fn Units.round_to(self, float: Float, format: FloatFormat) -> Bool {
  opaque

  format.has(float) and every other: Float {
    if format.has(other) { @prefer(float, other) }
  }
}

spec fn Units.prefer(self, float: Float, other: Float) -> Bool {
  distance = @error_of(float).abs()
  other_distance = @error_of(other).abs()
  float.units() == other.units()
    or distance < other_distance
    or (distance == other_distance and float.significand % 2 == 0)
}

pub spec fn Units.rounding_to(self, float: Float) -> Rounding {
  if @error_of(float) == 0 { :exact } else if @error_of(float) > 0 { :up } else { :down }
}

pub spec fn FloatFormat.encoding(self, is_negative: Bool, float: Float) -> Int {
  field = big.power(2, if self == :size(80) { 64 } else { @fraction_bits() })
  sign = if is_negative { big.power(2, @exponent_bits()) } else { 0 }
  (sign + float.exponent) * field + float.significand % field
}

// As in IEEE 754, a magnitude rounds to infinity from half a step past the largest finite one.
pub spec fn Units.overflow(self, format: FloatFormat) -> Bool {
  largest = 2 * big.power(2, format.fraction_bits()) - 1
  step = big.power(2, format.top_finite_exponent() - 1)
  2 * @numerator >= (2 * largest + 1) * step * @denominator
}

// Half a unit is a tie, which goes to zero.
spec fn Units.vanish(self) -> Bool { 0 < 2 * @numerator <= @denominator }

spec fn Units.are_a_value_of(self, format: FloatFormat) -> Bool {
  any float: Float { format.has(float) and @error_of(float) == 0 }
}
