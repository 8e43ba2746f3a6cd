// The float formats, and how each lays out a value's bits.

part of numlit

// 80 is the x87 format, and the others are IEEE 754's binary formats.
pub type FloatSize = Int where it is 16 | 32 | 64 | 80 | 128

pub type ExponentBits = Int where 2 <= it <= 15
pub type FractionBits = Int where 1 <= it <= 112

// Every format has subnormals, and keeps its top exponent for infinities and NaNs. A custom one is
// laid out as IEEE 754's are, so bfloat16 is `:custom(8, 7)`.
pub type FloatFormat = size(FloatSize) | custom(ExponentBits, FractionBits)

pub fn FloatFormat.exponent_bits(self) -> ExponentBits {
  match self {
    :size(16) => 5
    :size(32) => 8
    :size(64) => 11
    :size(_) => 15
    :custom(bits, _) => bits
  }
}

// Returns how many bits the significand has after its leading one.
pub fn FloatFormat.fraction_bits(self) -> FractionBits {
  match self {
    :size(16) => 10
    :size(32) => 23
    :size(64) => 52
    :size(80) => 63
    :size(_) => 112
    :custom(_, bits) => bits
  }
}

fn FloatFormat.bias(self) -> Int {
  claim 1 <= result <= 16383
  claim result == big.power(2, @exponent_bits() - 1) - 1 and 2 * result == @top_finite_exponent()

  (1 << (@exponent_bits() - 1)) - 1
}

// The format's unit is its smallest subnormal, which is 1 with the point moved left by this many
// bits. Each of its values is a whole number of units.
fn FloatFormat.unit_places(self) -> Size { @bias() - 1 + @fraction_bits() }

// What a conversion did to a literal's magnitude. So `up` is away from zero.
pub type Rounding = exact | up | down

// The pattern has the sign in the format's top bit, then the exponent, and then the significand.
pub data FloatBits { pattern: big.Nat, rounding: Rounding }

fn FloatFormat.pattern_of(self, is_negative: Bool, rounded: Rounded) -> big.Nat {
  claim result.value() == @encoding(is_negative, rounded.float())

  proof big.power_of_two_is_shift(@exponent_bits())

  // Only x87 stores the leading bit.
  stored_bits = @fraction_bits() + Int(self == :size(80))
  sign = if is_negative { 1 << @exponent_bits() } else { 0 }
  head = big.Nat.from_u64(u64(sign + rounded.exponent))
  head.shl(stored_bits).add(rounded.significand.low_bits(stored_bits))
}
