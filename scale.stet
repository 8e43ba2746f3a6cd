// Works out a literal's scale from its fraction and its exponent.

part of numlit

fn Base.scale_base(self) -> Radix {
  if @exponent.is_binary { 2 } else { @radix }
}

// Takes the two parts as they're written, with their point, marker and sign.
fn Base.scale(self, fraction: [u8], exponent: [u8]) -> big.Integer {
  claim is_exact_scale(result.value(), @scale_base(), @radix, fraction, exponent)

  step = @scale_step() else panic("the audit refuses this base")
  exponent_value(exponent).sub_int(step * fraction.count(is_alphanumeric))
}

// Returns how much each digit after the point lowers the scale, or none if the radix isn't a power
// of the scale's base.
fn Base.scale_step(self) -> Int? {
  claim if result is some(step) { 1 <= step <= 5 and big.power(@scale_base(), step) == @radix }

  if not @exponent.is_binary { return 1 }

  match @radix {
    2 => 1
    4 => 2
    8 => 3
    16 => 4
    32 => 5
    else => none
  }
}

fn exponent_value(exponent: [u8]) -> big.Integer {
  claim result.value() == exponent_of(exponent)

  if exponent.is_empty() { return big.Integer.from_int(0) }

  magnitude = number_of(digits_in(exponent[1..]), 10)
  big.Integer.from_sign_and_magnitude(exponent.get(1) == '-', magnitude)
}
