// Compares the scanner with a slow model of the grammar, which tries every way to divide a text
// into parts and shares no code with it.

import big
import numlit {
  Base, Exponent, LeadingZeros, NumberType, Points, Scanner, Separators, Suffix, Syntax,
}
import random

data Reading {
  digits: Text,
  radix: Int,
  scale_base: Int,
  scale: Int,
  number_type: NumberType,
  suffix: Text,
}

// Returns every way in which the whole text is a literal.
fn readings(syntax: Syntax, text: Str) -> List<Reading> {
  var found = List<Reading>()
  for base in syntax.bases {
    for prefix in base.prefixes {
      rest = text.strip_prefix(prefix) else continue
      if reading(syntax, base, prefix, rest, none) is some(one) { found.push(one) }
      for suffix in syntax.suffixes {
        number = rest.strip_suffix(suffix.text) else continue
        if reading(syntax, base, prefix, number, suffix) is some(one) { found.push(one) }
      }
    }
  }

  found
}

fn reading(syntax: Syntax, base: Base, prefix: Str, number: Str, suffix: Suffix?) -> Reading? {
  (mantissa, exponent) = if base.exponent.markers.is_empty() {
    (number, none)
  } else {
    number.cut_text(base.exponent.markers)
  }

  (whole, fraction) = mantissa.cut('.')
  is_real = fraction is not none or exponent is not none
  rules = syntax.separators
  may_end = rules.trailing or (rules.before_suffix and suffix is not none)

  whole_digits = try part_digits(
    rules,
    whole,
    base.radix,
    may_start: rules.after_prefix and prefix != "",
    may_end: if is_real { rules.trailing } else { may_end },
  )
  fraction_digits = try part_digits(
    rules,
    fraction else "",
    base.radix,
    may_start: false,
    may_end: if exponent is none { may_end } else { rules.trailing },
  )
  if whole_digits == "" and (whole != "" or not syntax.points.leading or fraction_digits == "") {
    return none
  }

  if fraction is some(written) {
    if not base.fractions or (base.exponent.is_required and exponent is none) { return none }
    has_name_after_point = exponent is not none or suffix is not none
    if written == ""
        and (not syntax.points.trailing or (syntax.points.members and has_name_after_point)) {
      return none
    }
  }

  var scale = 0
  if exponent is some(written) {
    unsigned = written.strip_prefix("-") else written.strip_prefix("+") else written
    scale = try (try part_digits(rules, unsigned, 10, may_start: false, may_end)).to_int()
    if written.starts_with("-") { scale = -scale }
  }

  var number_type: NumberType = if is_real { :real } else { :whole }
  if suffix is some(declared) {
    if declared.radixes.size > 0 and not declared.radixes.has(base.radix) { return none }
    if (declared.only_on_reals and not is_real) or (declared.number_type != :real and is_real) {
      return none
    }

    number_type = declared.number_type
  }

  var radix = Int(base.radix)
  if prefix == "" and whole_digits.size > 1 and whole_digits[0] == '0' {
    match syntax.leading_zeros {
      :allowed => {}
      :refused => return none
      :refused_if_whole => if number_type != :real and whole_digits.trim_chars("0") != "" {
        return none
      }
      :octal => if number_type != :real { radix = 8 }
    }
  }

  digits = whole_digits + fraction_digits
  value = try big.Nat.parse_radix(digits, radix, digits.size)
  if number_type is :unsigned(bits) and value.compare(big.Nat.from_u64(1).shl(bits)) >= 0 {
    return none
  }

  // The only binary exponents here are hexadecimal.
  is_binary = base.exponent.is_binary
  scale -= fraction_digits.size * if is_binary { 4 } else { 1 }
  scale_base = if is_binary { 2 } else { Int(base.radix) }
  Reading { digits, radix, scale_base, scale, number_type, suffix: suffix?.text else "" }
}

fn part_digits(rules: Separators, part: Str, radix: Int, may_start: Bool, may_end: Bool) -> Text? {
  mark = rules.characters
  if part.starts_with(mark) and not may_start { return none }
  if part.ends_with(mark) and not may_end { return none }
  if part.contains(mark + mark) and not rules.repeated { return none }
  digits = part.replace(mark, "")
  if digits.bytes.all(byte => byte.to_digit(radix) is not none) { digits } else { none }
}

// These include rules that collide, so the audit is tested too.
const prefixes: List<Text> = ["0b", "%", "2r", "0e", "0x1", "0u"]

const suffixes: List<Suffix> = [
  Suffix { text: "u8", number_type: :unsigned(8) },
  Suffix { text: "u", number_type: :whole },
  Suffix { text: "f", number_type: :real, radixes: [10] },
  Suffix { text: "f", number_type: :real, radixes: [16], only_on_reals: true },
  Suffix { text: "em", number_type: :real, radixes: [2, 10] },
  Suffix { text: "b", number_type: :whole, radixes: [10] },
  Suffix { text: "e1", number_type: :real, radixes: [10] },
  Suffix { text: "a", number_type: :whole },
]

fn pick<T: Copy>(edit rng: random.Rng, choices: [T]) -> T { choices[rng.below(choices.size)] }

fn random_syntax(edit rng: random.Rng) -> Syntax {
  flags = List.filled_by(12, _ => rng.below(2) == 0)
  Syntax {
    bases: [
      Base { radix: 10, fractions: flags[0] or flags[1], exponent: Exponent { markers: "e" } },
      Base {
        radix: 16,
        prefixes: ["0x"],
        fractions: flags[1],
        exponent: Exponent { markers: "p", is_binary: flags[2], is_required: flags[3] },
      },
      Base { radix: 2, prefixes: [pick(edit rng, prefixes)] },
    ],
    separators: Separators {
      characters: if flags[4] { "_" } else { "'" },
      after_prefix: flags[5],
      repeated: flags[6],
      before_suffix: flags[7],
      trailing: flags[8],
    },
    points: Points { leading: flags[9], trailing: flags[10], members: flags[11] },
    leading_zeros: pick(edit rng, LeadingZeros.all),
    suffixes: suffixes.filter(_ => rng.below(3) == 0),
  }
}

// Returns something close to a literal, and then something that might follow it.
fn random_source(edit rng: random.Rng, syntax: Syntax) -> Text {
  var text = pick(edit rng, pick(edit rng, syntax.bases).prefixes)
  text.add(random_digits(edit rng, syntax))
  if rng.below(3) == 0 { text.add("." + random_digits(edit rng, syntax)) }
  if rng.below(3) == 0 {
    text.add(pick(edit rng, ["e", "e-", "p", "p+"]))
    text.add(random_digits(edit rng, syntax))
  }

  if rng.below(3) == 0 { text.add(pick(edit rng, suffixes).text) }
  text + pick(edit rng, ["", "", " ", "..1", ".max", ".", ".1", "+1", "z", "'"])
}

fn random_digits(edit rng: random.Rng, syntax: Syntax) -> Text {
  pieces: List<Text> = ["0", "0", "1", "1", "1", "7", "9", "a", syntax.separators.characters]
  var digits = ""
  for _ in 0..pick(edit rng, [0, 1, 1, 2, 2, 3]) { digits.add(pick(edit rng, pieces)) }
  digits
}

// Says whether this text plainly ends any literal that comes before it.
fn is_detached(rest: Str) -> Bool { rest is "" | " " | "..1" }

test "the scanner agrees with the model on every declaration that passes its audit" (seed: Int) {
  var rng = random.new(seed)
  syntax = random_syntax(edit rng)
  scanner = Scanner.new(syntax) catch _ { return }

  for _ in 0..200 {
    source = random_source(edit rng, syntax)
    end = scanner.find_end(source, 0) else 0

    // No text has two readings, and the scanner never stops short of one, or runs past a clean end.
    for size in 1..=source.size {
      count = readings(syntax, source[..size]).size
      expect count <= 1
      if count == 1 and not source[..size].ends_with(".") {
        expect if is_detached(source[size..]) { end == size } else { end >= size }
      }
    }

    expected = readings(syntax, source[..end]).first()
    found = scanner.scan(source, 0) catch e {
      expect expected is none and e.end == end and e.start <= e.at <= e.end
      continue
    }

    expect expected == found.map(literal => Reading {
      digits: literal.digits,
      radix: literal.radix,
      scale_base: literal.scale_base,
      scale: literal.scale.to_int() else panic("the exponents are short"),
      number_type: literal.number_type,
      suffix: literal.suffix,
    })
  }
}

test "a bad digit in a valid literal gives one error over all of it" (seed: Int) {
  var rng = random.new(seed)
  syntax = random_syntax(edit rng)
  scanner = Scanner.new(syntax) catch _ { return }

  for _ in 0..200 {
    source = random_source(edit rng, syntax)
    end = scanner.find_end(source, 0) else continue
    if readings(syntax, source[..end]).is_empty() { continue }

    // A letter can't start a literal, and it may turn what follows a point into a member.
    for at in 1..end {
      is_like_member = syntax.points.members and (source[at - 1] == '.' or source.contains(".a"))
      is_first = not source[..at].bytes.any(byte => byte.is_digit())
      if not source[at].is_digit() or is_first or is_like_member { continue }

      damaged = "{source[..at]}z{source[at + 1..end]} "
      expect scanner.scan(damaged, 0) fails numlit.ScanError { .. }
      expect scanner.find_end(damaged, 0) == end
    }
  }
}

test "taking the separators out of a literal doesn't change its value" (seed: Int) {
  var rng = random.new(seed)
  syntax = random_syntax(edit rng)
  scanner = Scanner.new(syntax) catch _ { return }

  for _ in 0..200 {
    source = random_source(edit rng, syntax)
    found = scanner.scan(source, 0) catch _ { continue }
    literal = found else continue
    plain = source[..literal.end].replace(syntax.separators.characters, "")
    same = scanner.scan(plain, 0) else panic("there's still a literal")
    expect same.end == plain.size and same.number_type == literal.number_type
    expect same.digits == literal.digits and same.radix == literal.radix
    expect same.scale == literal.scale and same.scale_base == literal.scale_base
  }
}
