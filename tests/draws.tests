// Draws the declarations and the sources that the scanner is compared with the model on.

import numlit {
  Base, Exponent, FloatType, LeadingZeros, Points, Radix, Separators, Suffix, Syntax, Unsuffixed,
  audit,
}
import random { Rng }
import ./model { is_whole_suffix, may_follow }

// These lists include rules that collide, so the audit is tested too.
const prefixes: List<Text> = [
  "0x", "0X", "0b", "0o", "%", "$", "#", "2r", "36r", "8#", "", "0", "09", "0e", "0x1", "0u", "#b",
  "$1p",
]

const markers: List<Text> = ["", "e", "e", "eE", "p", "p", "pP", "dq"]

const separator_sets: List<Text> = ["", "_", "_", "'", "_'", "'_,", "#"]

const tiny_nonvanishing = FloatType { format: :custom(3, 2), strictness: :nonvanishing }
const tiny_exact = FloatType { format: :custom(4, 3), strictness: :exact }

const suffixes: List<Suffix> = [
  Suffix { text: "u8", number_type: :unsigned(8) },
  Suffix { text: "u3", number_type: :unsigned(3) },
  Suffix { text: "i8", number_type: :signed(8) },
  Suffix { text: "i4", number_type: :signed(4) },
  Suffix { text: "s1", number_type: :signed(1) },
  Suffix { text: "ι2", number_type: :signed(2) },
  Suffix { text: "u", number_type: :whole },
  Suffix { text: "u", number_type: :unsigned(1), radixes: [2] },
  Suffix { text: "f", number_type: :real, radixes: [10] },
  Suffix { text: "f", number_type: :real, radixes: [16], only_on_reals: true },
  Suffix { text: "f32", number_type: :float(32), radixes: [2, 8, 10] },
  Suffix { text: "d", number_type: :float(64), only_on_reals: true },
  Suffix { text: "h", number_type: :float(16) },
  Suffix { text: "n", number_type: :float_of(tiny_nonvanishing) },
  Suffix { text: "t", number_type: :float_of(tiny_exact) },
  Suffix { text: "U", number_types: [:unsigned(3), :signed(4), :unsigned(8), :signed(2)] },
  Suffix {
    text: "R",
    number_types: [:float_of(tiny_exact), :float(16), :float_of(tiny_nonvanishing)],
  },
  Suffix { text: "L", number_type: :signed(6) },
  Suffix { text: "L", number_type: :float(80), only_on_reals: true },
  Suffix { text: "L", number_type: :real, radixes: [2, 4] },
  Suffix { text: "l", number_type: :signed(4), radixes: [10] },
  Suffix { text: "l", number_type: :unsigned(4), radixes: [8, 16] },
  Suffix { text: "b", number_type: :whole, radixes: [8] },
  Suffix { text: "e1", number_type: :whole, radixes: [8] },
  Suffix { text: "r", number_type: :real, radixes: [8] },
  Suffix { text: "em", number_type: :real, radixes: [2, 10] },
  Suffix { text: "e_", number_type: :real, radixes: [2, 10] },
  Suffix { text: "e_m", number_type: :real, radixes: [2, 10] },
  Suffix { text: "e_1", number_type: :real, radixes: [2, 10] },
  Suffix { text: "µs", number_type: :real },
  Suffix { text: "w_h", number_type: :real },
  Suffix { text: "_km", number_type: :real },
  Suffix { text: "b", number_type: :whole, radixes: [10] },
  Suffix { text: "e1", number_type: :real, radixes: [10] },
  Suffix { text: "p", number_type: :real },
  Suffix { text: "a", number_type: :whole },
]

const unsuffixed: List<Unsuffixed> = [
  Unsuffixed { kind: :whole, number_types: [:signed(3), :unsigned(8)] },
  Unsuffixed { kind: :whole, number_types: [:signed(4), :whole], radixes: [10] },
  Unsuffixed { kind: :whole, number_types: [:signed(4), :unsigned(4)], radixes: [8, 16] },
  Unsuffixed { kind: :whole, number_types: [:unsigned(2)], radixes: [2, 8, 8] },
  Unsuffixed { kind: :real, number_types: [:float_of(tiny_exact), :float(16)] },
  Unsuffixed { kind: :real, number_types: [:float_of(tiny_nonvanishing)], radixes: [8, 10] },
  Unsuffixed { kind: :real, number_types: [:float(16), :real], radixes: [2, 8, 16] },
]

pub fn pick<T: Copy>(edit rng: Rng, choices: [T]) -> T { choices[rng.below(choices.size)] }

pub fn flip(edit rng: Rng) -> Bool { rng.below(2) == 0 }

// Returns a declaration that has no mistakes, though its rules may collide.
pub fn random_syntax(edit rng: Rng) -> Syntax {
  first_radix = if rng.below(4) > 0 { 10 } else { random_radix(edit rng) }
  var bases: List<Base> = [random_base(edit rng, first_radix, "")]
  for _ in 0..rng.below(4) {
    radix = random_radix(edit rng)
    prefix = pick(edit rng, prefixes)
    bases.push(random_base(edit rng, radix, prefix))
  }

  rng.shuffle(edit bases)
  leading_zeros = pick(edit rng, LeadingZeros.all)
  Syntax {
    bases,
    separators: Separators {
      characters: pick(edit rng, separator_sets),
      after_prefix: flip(edit rng),
      repeated: flip(edit rng),
      before_suffix: flip(edit rng),
      trailing: flip(edit rng),
      before_exponent_digits: flip(edit rng),
    },
    points: Points { leading: flip(edit rng), trailing: flip(edit rng), members: flip(edit rng) },
    leading_zeros,
    suffixes: suffixes.filter(
      suffix => rng.below(4) == 0 and is_usable(suffix, bases, leading_zeros)
    ),
    unsuffixed: unsuffixed.filter(_ => rng.below(4) == 0),
  }
}

// Returns a declaration that passes its audit.
pub fn random_sound_syntax(edit rng: Rng) -> Syntax {
  for _ in 0..1000 {
    syntax = random_syntax(edit rng)
    if audit(syntax).is_empty() { return syntax }
  }

  panic("the audit refuses everything")
}

fn random_radix(edit rng: Rng) -> Radix {
  if flip(edit rng) { pick(edit rng, [2, 2, 4, 8, 10, 16, 16, 32]) } else { 2 + rng.below(35) }
}

fn random_base(edit rng: Rng, radix: Radix, prefix: Str) -> Base {
  var spellings: List<Text> = [prefix]
  if rng.below(4) == 0 { spellings.push(pick(edit rng, prefixes)) }

  letters = pick(edit rng, markers)
  exponent = Exponent {
    markers: letters,
    is_binary: radix is 2 | 4 | 8 | 16 | 32 and flip(edit rng),
    is_required: letters != "" and rng.below(3) < if radix > 10 { 2 } else { 1 },
  }

  Base { radix, prefixes: spellings, fractions: rng.below(3) > 0, exponent }
}

fn is_usable(suffix: Suffix, bases: [Base], leading_zeros: LeadingZeros) -> Bool {
  has_octal_zeros =
    leading_zeros == :octal and bases.any(base => base.radix == 10 and base.prefixes.has(""))
  if has_octal_zeros and is_whole_suffix(suffix) and may_follow(suffix, 8) { return true }

  bases.any(
    base => may_follow(suffix, base.radix)
      and (not suffix.only_on_reals or base.fractions or base.exponent.markers != "")
  )
}

// Returns something that might come before a literal, none of which the scanner should look at.
pub fn random_lead(edit rng: Rng) -> Text {
  pick(edit rng, ["", "", "-", "x", "7", "0x", ".", "_", "'", "1e", "π = "])
}

// Returns something close to a literal, and then something that might follow it.
pub fn random_source(edit rng: Rng, syntax: Syntax) -> Text {
  base = pick(edit rng, syntax.bases)
  var text = pick(edit rng, base.prefixes)
  text.add(random_digits(edit rng, syntax, base.radix))
  if rng.below(3) == 0 { text.add("." + random_digits(edit rng, syntax, base.radix)) }
  if rng.below(3) == 0 {
    text.push_char(pick(edit rng, "{base.exponent.markers.repeat(4)}ep".char_list()))
    text.add(pick(edit rng, ["", "", "-", "+"]))
    text.add(random_digits(edit rng, syntax, 10))
  }

  if flip(edit rng) {
    is_declared = not syntax.suffixes.is_empty() and rng.below(4) > 0
    text.add(pick(edit rng, if is_declared { syntax.suffixes } else { suffixes }).text)
  }

  endings: List<Text> = [
    "", "", " ", "..1", ".max", ".abs", ".élan", ".", ".1", "+1", "z", "'", "#", "é", "٢", "×2",
    "🙂",
  ]

  text + pick(edit rng, endings)
}

// These lean toward the ends of the radix, and include the first digit that's past it.
fn random_digits(edit rng: Rng, syntax: Syntax, radix: Int) -> Text {
  values = [0, 0, 1, 1, 1, radix - 1, rng.below(radix), pick(edit rng, [min(radix, 35), 7, 9, 10])]
  separators = syntax.separators.characters.char_list()
  var digits = ""
  for _ in 0..pick(edit rng, [0, 1, 1, 1, 2, 2, 3, 4]) {
    if rng.below(6) == 0 and not separators.is_empty() {
      digits.push_char(pick(edit rng, separators))
    } else {
      digit = pick(edit rng, values).to_radix(36, 1)
      digits.add(if flip(edit rng) { digit } else { digit.upper_ascii() })
    }
  }

  digits
}
