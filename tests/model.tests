// A slow model of the grammar, which tries every way to divide a text into parts. It shares no code
// with the scanner, and it can read by a declaration whose rules collide.

import big
import numlit {
  Base, FloatFormat, Literal, NumberType, Problem, Separators, Strictness, Suffix, Syntax,
  Unsuffixed,
}
import ./float_model { Ratio, model_bits }
import ./helpers { Outcome }

pub data Value {
  digits: Text,
  radix: Int,
  scale_base: Int,
  scale: Int,
  is_whole: Bool,
  suffix: Text,
}

pub data Reading {
  prefix: Text,
  base: Base,
  has_exponent: Bool,
  value: Value,
  number_types: List<NumberType>,
}

pub fn value_of(literal: Literal) -> Value {
  Value {
    digits: literal.digits,
    radix: literal.radix,
    scale_base: literal.scale_base,
    scale: literal.scale.to_int() else panic("the exponents are short"),
    is_whole: literal.is_whole(),
    suffix: literal.suffix,
  }
}

pub fn Reading.outcome(self, negated: Bool) -> Outcome {
  refusals = @number_types.map(number_type => @value.refusal(number_type, negated))
  if refusals.find_where(refusal => refusal is none) is some(at) {
    return :typed(@number_types[at])
  }

  :refused(refusals[refusals.size - 1] else panic("no type takes it"))
}

fn Value.refusal(self, number_type: NumberType, negated: Bool) -> Problem? {
  magnitude = big.Nat.parse_radix(@digits, @radix, @digits.size) else panic("they're digits")
  number = big.Integer.from_sign_and_magnitude(negated, magnitude)
  two = big.Integer.from_int(2)
  (lowest, past_highest) = match number_type {
    :signed(bits) => (two.pow(bits - 1).neg(), two.pow(bits - 1))
    :unsigned(bits) => (big.Integer.from_int(0), two.pow(bits))
    :whole | :real => return none
    :float(size) => return @float_refusal(magnitude, :size(size), :lenient)
    :float_of(float) => return @float_refusal(magnitude, float.format, float.strictness)
  }

  if number.compare(lowest) >= 0 and number.compare(past_highest) < 0 {
    none
  } else {
    :out_of_range
  }
}

fn Value.float_refusal(
  self,
  significand: big.Nat,
  format: FloatFormat,
  strictness: Strictness,
) -> Problem? {
  bits =
    model_bits(Ratio(significand, @scale_base, @scale), false, format) else return :out_of_range
  vanishes = bits.pattern.is_zero() and not significand.is_zero()
  match strictness {
    :nonvanishing | :exact if vanishes => :too_small
    :exact if bits.rounding != :exact => :inexact
    else => none
  }
}

// The exponent is without its marker.
data Division { prefix: Text, mantissa: Text, exponent: Text?, suffix: Suffix? }

// Returns every way in which the whole text is a literal, whether or not it's in range.
pub fn readings(syntax: Syntax, text: Str) -> List<Reading> {
  syntax.bases.flat_map(
    base => divisions(syntax, base, text).filter_map(division => reading(syntax, base, division))
  )
}

fn divisions(syntax: Syntax, base: Base, text: Str) -> List<Division> {
  var found = List<Division>()
  for prefix in base.prefixes {
    rest = text.strip_prefix(prefix) else continue
    found.push(Division { prefix, mantissa: rest, exponent: none, suffix: none })
    for suffix in syntax.suffixes {
      mantissa = rest.strip_suffix(suffix.text) else continue
      found.push(Division { prefix, mantissa, exponent: none, suffix })
    }
  }

  for division in copy found {
    number = division.mantissa
    for at, byte in number.bytes {
      if base.exponent.markers.bytes.has(byte) {
        found.push(Division { ..division, mantissa: number[..at], exponent: number[at + 1..] })
      }
    }
  }

  found
}

fn reading(syntax: Syntax, base: Base, division: Division) -> Reading? {
  Division { prefix, mantissa, exponent, suffix } = division
  (whole, fraction) = mantissa.cut('.')
  is_real = fraction is not none or exponent is not none
  rules = syntax.separators
  may_end = rules.trailing or (rules.before_suffix and suffix is not none)

  // With no prefix, a letter would start a name.
  if prefix == "" and mantissa.trim_prefix(".").get(0) is not some('0'..='9') { return none }

  whole_digits = try part_digits(
    rules,
    whole,
    base.radix,
    may_start: rules.after_prefix and prefix != "",
    may_end: if is_real { rules.trailing } else { may_end },
  )
  fraction_digits = try part_digits(
    rules,
    fraction else "",
    base.radix,
    may_start: false,
    may_end: if exponent is none { may_end } else { rules.trailing },
  )
  if whole_digits == "" and (whole != "" or not syntax.points.leading or fraction_digits == "") {
    return none
  }

  if fraction is some(written) {
    if not base.fractions or (base.exponent.is_required and exponent is none) { return none }
    has_name_after_point = exponent is not none or suffix is not none
    if written == ""
        and (not syntax.points.trailing or (syntax.points.members and has_name_after_point)) {
      return none
    }
  }

  var scale = 0
  if exponent is some(written) {
    unsigned = written.strip_prefix("-") else written.strip_prefix("+") else written
    may_start = rules.before_exponent_digits
    scale = try (try part_digits(rules, unsigned, 10, may_start, may_end)).to_int()
    if written.starts_with("-") { scale = -scale }
  }

  is_whole = if suffix is some(declared) { is_whole_suffix(declared) } else { not is_real }
  if suffix is some(declared) {
    if (declared.only_on_reals and not is_real) or (is_whole and is_real) { return none }
  }

  var radix = Int(base.radix)
  if prefix == "" and radix == 10 and whole_digits.size > 1 and whole_digits[0] == '0' {
    match syntax.leading_zeros {
      :allowed => {}
      :refused => return none
      :refused_if_whole => if is_whole and whole_digits.trim_chars("0") != "" { return none }
      :octal => if is_whole { radix = 8 }
    }
  }

  if suffix is some(declared) and not may_follow(declared, radix) { return none }

  digits = whole_digits + fraction_digits
  if digits.bytes.any(byte => byte.to_digit(radix) is none) { return none }

  // Each digit of the fraction divides the value by the radix.
  scale_base = if base.exponent.is_binary { 2 } else { Int(base.radix) }
  var left = Int(base.radix)
  while left > 1 {
    scale -= fraction_digits.size
    left /= scale_base
  }

  value = Value { digits, radix, scale_base, scale, is_whole, suffix: suffix?.text else "" }
  number_types: List<NumberType> = if suffix is some(declared) {
    types_of(declared)
  } else if lists_for(syntax, value).first() is some(list) {
    list.number_types
  } else if is_whole {
    [:whole]
  } else {
    [:real]
  }

  Reading { prefix, base, has_exponent: exponent is not none, value, number_types }
}

pub fn lists_for(syntax: Syntax, value: Value) -> List<Unsuffixed> {
  syntax.unsuffixed.filter(
    list => list.kind == (if value.is_whole { :whole } else { :real })
      and (list.radixes.size == 0 or list.radixes.any(listed => listed == value.radix))
  )
}

fn types_of(suffix: Suffix) -> List<NumberType> {
  if suffix.number_type is some(only) { [only] } else { suffix.number_types }
}

pub fn is_whole_suffix(suffix: Suffix) -> Bool {
  types_of(suffix).all(number_type => number_type is :whole | :signed(_) | :unsigned(_))
}

pub fn may_follow(suffix: Suffix, radix: Int) -> Bool {
  suffix.radixes.size == 0 or suffix.radixes.any(listed => listed == radix)
}

fn part_digits(rules: Separators, part: Str, radix: Int, may_start: Bool, may_end: Bool) -> Text? {
  // Write each separator as a comma, and each digit as a 9.
  var digits = "", shape = ""
  for character in part.chars {
    if rules.characters.chars.has(character) {
      shape.add(",")
    } else {
      _ = try character.to_digit(radix)
      digits.push_char(character)
      shape.add("9")
    }
  }

  if shape.starts_with(",") and not may_start { return none }
  if shape.ends_with(",") and not may_end { return none }
  if shape.contains(",,") and not rules.repeated { return none }
  digits
}
