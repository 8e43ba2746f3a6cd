// A slow model of the conversion, which searches a format's values for the two around a number. It
// shares no code with the package, and never divides.

import big { Nat }
import numlit { Base, Exponent, FloatBits, FloatFormat, Rounding, Syntax }
import random { Rng }
import ./helpers { literal_of }

pub data Ratio { numerator: Nat, denominator: Nat }

fn nat(number: Int) -> Nat { Nat.from_u64(u64(number)) }

pub fn Ratio.new(significand: Nat, base: Int, scale: Int) -> Ratio {
  power = if base == 2 { nat(1).shl(scale.abs()) } else { nat(base).pow(scale.abs()) }
  if scale < 0 { return Ratio { numerator: significand, denominator: power } }
  Ratio { numerator: significand.mul(power), denominator: nat(1) }
}

fn Ratio.compare(self, other: Ratio) -> Int {
  @numerator.mul(other.denominator).compare(other.numerator.mul(@denominator))
}

// A format's magnitudes are numbered from 0 in rising order.
data Shape { exponent_bits: Int, fraction_bits: Int }

fn Shape.new(format: FloatFormat) -> Shape {
  (exponent_bits, fraction_bits) = match format {
    :size(16) => (5, 10)
    :size(32) => (8, 23)
    :size(64) => (11, 52)
    :size(80) => (15, 63)
    :size(_) => (15, 112)
    :custom(exponent, fraction) => (Int(exponent), Int(fraction))
  }

  Shape { exponent_bits, fraction_bits }
}

// Returns a magnitude's significand, and the power of 2 that it's multiplied by.
fn Shape.parts(self, index: Nat) -> (Nat, Int) {
  exponent = Int(index.shr(@fraction_bits).to_u64() else panic("an exponent is short"))
  fraction = index.low_bits(@fraction_bits)
  bias = (1 << (@exponent_bits - 1)) - 1
  if exponent == 0 { return (fraction, 1 - bias - @fraction_bits) }
  (nat(1).shl(@fraction_bits).add(fraction), exponent - bias - @fraction_bits)
}

// Returns the magnitude, or the number that's half of the way to the next.
fn Shape.value(self, index: Nat, halves: Int = 0) -> Ratio {
  (significand, scale) = @parts(index)
  Ratio(significand.shl(1).add(nat(halves)), 2, scale - 1)
}

pub fn model_bits(number: Ratio, negated: Bool, format: FloatFormat) -> FloatBits? {
  shape = Shape(format)
  var width = shape.exponent_bits + shape.fraction_bits, index = nat(0)
  for bit in reverse 0..width {
    higher = index.add(nat(1).shl(bit))
    if shape.value(higher).compare(number) <= 0 { index = higher }
  }

  var rounding: Rounding = if shape.value(index).compare(number) == 0 { :exact } else { :down }
  side = number.compare(shape.value(index, halves: 1))
  if side > 0 or (side == 0 and index.is_odd()) {
    index = index.add(nat(1))
    rounding = :up
  }

  exponent = index.shr(shape.fraction_bits)
  if exponent.compare(nat((1 << shape.exponent_bits) - 1)) >= 0 { return none }
  if format == :size(80) {
    index = exponent.shl(64).add(shape.parts(index).0)
    width = 79
  }

  FloatBits { pattern: nat(Int(negated)).shl(width).add(index), rounding }
}

// Returns a literal that's a whole number of quarters past this magnitude, as nearly as its digits
// allow, and is then moved by -1, 0 or 1 in its last place.
fn literal_near(shape: Shape, index: Nat, quarters: Int, radix: Int, nudge: Int) -> Text {
  (significand, scale) = shape.parts(index)
  target = Ratio(significand.shl(2).add(nat(quarters)), 2, scale - 2)
  places = max(-scale, 0) + 4
  division = target.numerator.mul(nat(radix).pow(places)).div_rem(target.denominator)
    else panic("a denominator isn't zero")
  digits = division.quotient.to_integer()
    .add_int(nudge).magnitude
    .to_radix(radix)
    .pad_start(places + 1, '0')
  "#{digits[..digits.size - places]}.{digits[digits.size - places..]}"
}

fn expect_agreement(source: Str, radix: Int, format: FloatFormat) {
  syntax = Syntax {
    bases: [Base { radix, prefixes: ["#"], fractions: true }],
    points: numlit.Points { members: false },
  }

  literal = literal_of(syntax, source)
  scale = literal.scale.to_int() else panic("the scale is short")
  number = Ratio(literal.significand(), radix, scale)
  expect literal.float_bits(format) == model_bits(number, literal.is_negative, format)
}

test "the smallest formats agree with the model at and around every value and tie" {
  format = FloatFormat.custom(each(2, 3), each(1, 2, 3))
  radix = each(2, 3, 10, 36)
  shape = Shape(format)
  for index in 0..1 << (shape.exponent_bits + shape.fraction_bits) {
    for quarters in 0..4 {
      for nudge in -1..=1 {
        expect_agreement(literal_near(shape, nat(index), quarters, radix, nudge), radix, format)
      }
    }
  }
}

// Leans toward both ends.
fn random_field(edit rng: Rng, bits: Int) -> Nat {
  ones = nat(1).shl(128).to_integer().sub_int(1)
  field = match rng.below(3) {
    0 => nat(rng.below(3))
    1 => ones.sub_int(rng.below(3)).magnitude
    else => Nat.from_bytes(List.filled_by(16, _ => u8(rng.below(256))))
  }

  field.low_bits(bits)
}

test "every format and radix agrees with the model around its values and ties" (seed: Int) {
  var rng = random.new(seed)
  format: FloatFormat = if rng.below(2) == 0 {
    :size([16, 32, 64, 80, 128][rng.below(5)])
  } else {
    :custom(2 + rng.below(14), 1 + rng.below(112))
  }

  shape = Shape(format)
  exponent = random_field(edit rng, shape.exponent_bits)
  index = exponent.shl(shape.fraction_bits).add(random_field(edit rng, shape.fraction_bits))
  radix = 2 + rng.below(35)
  sign = "-".repeat(rng.below(2))
  for quarters in 0..4 {
    source = literal_near(shape, index, quarters, radix, rng.below(3) - 1)
    expect_agreement(sign + source, radix, format)
  }
}

test "a short literal agrees with the model at every scale in and around a format" {
  radix = each(2..=35)
  format = each(FloatFormat.size(16), :custom(2, 1))
  syntax = Syntax { bases: [Base { radix, exponent: Exponent { markers: "z" } }] }
  for significand in [1, radix - 1, radix * radix - 1] {
    for scale in -32..=17 {
      literal = literal_of(syntax, "0{significand.to_radix(radix, 1)}z{scale}")
      expect literal.float_bits(format)
        == model_bits(Ratio(nat(significand), radix, scale), false, format)
    }
  }
}
