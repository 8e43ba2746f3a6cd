import numlit { Base, Exponent, NumberType, Points, Scanner, Separators, Suffix, Syntax }
import ./helpers { describe, hexadecimal_float, sample }

const syntax = Syntax {
  bases: [
    Base { radix: 10, fractions: true, exponent: Exponent { markers: "e" } },
    hexadecimal_float,
  ],
  separators: Separators { characters: "_", before_suffix: true },
  suffixes: [
    Suffix { text: "u", number_type: :unsigned(32) },
    Suffix { text: "u8", number_type: :unsigned(8) },
    Suffix { text: "n", number_type: :whole },
    Suffix { text: "f32", number_type: :float(32), radixes: [10] },
    Suffix { text: "d", number_type: :float(64), only_on_reals: true },
    Suffix { text: "em", number_type: :real, radixes: [10] },
    Suffix { text: "mile", number_type: :real },
    Suffix { text: "µs", number_type: :real },
  ],
}

fn scanned(source: Str) -> Text { describe(syntax, source) }

test scanned {
  "255u8"     => "255u8 = 255 u8"
  "255u"      => "255u = 255 u"
  "0xFF_u8"   => "0xFF_u8 = 16#FF u8"
  "1.5e3_f32" => "1.5e3_f32 = 15 * 10^2 f32"
  "0x1f32"    => "0x1f32 = 16#1f32"
  "0x1d"      => "0x1d = 16#1d"
  "0x1p0d"    => "0x1p0d = 16#1 d"
  "2em"       => "2em = 2 em"
  "2e1em"     => "2e1em = 2 * 10^1 em"
  "2mile+5"   => "2mile = 2 mile"
  "2µs"       => "2µs = 2 µs"
  "1u8..5u8"  => "1u8 = 1 u8"
  "1u8.max"   => "1u8 = 1 u8"
  "1.f32"     => "1 = 1"
  "1u80"      => "1u80: unknown_suffix at 1"
  "1u_8"      => "1u_8: unknown_suffix at 1"
  "1U8"       => "1U8: bad_digit at 1"
  "0x1p0f32"  => "0x1p0f32: bad_digit at 5"
  "1u8.5"     => "1u8.5: misplaced_point at 3"
  "1_.5f32"   => "1_.5f32: misplaced_separator at 1"
  "1_"        => "1_: misplaced_separator at 1"
  "0xu8"      => "0xu8: missing_digits at 2"
  "1.0u8"     => "1.0u8: not_whole at 3"
  "1e2n"      => "1e2n: not_whole at 3"
  "1d"        => "1d: not_real at 1"
}

test "a separator before a suffix has to be declared" {
  strict = Syntax { ..syntax, separators: Separators { characters: "_" } }
  expect describe(strict, "255_u8") == "255_u8: misplaced_separator at 3"
}

test "a sign after a suffix is an operator, even if the suffix is a marker and a separator" {
  suffixes: List<Suffix> = [Suffix { text: "e_", number_type: :real, radixes: [10] }]
  expect describe(Syntax { ..sample, suffixes }, "1e_+5") == "1e_ = 1 e_"
  expect describe(Syntax { ..sample, suffixes }, "1__0e_+5") == "1__0e_: misplaced_separator at 2"
}

test "a marker or a suffix ends a literal in the same place if its digits are missing" {
  declared = Syntax {
    bases: [
      Base { radix: 8, prefixes: ["0o"], fractions: true, exponent: Exponent { markers: "d" } },
    ],
    points: Points { trailing: true, members: false },
    suffixes: [
      Suffix { text: "u", number_type: :whole },
      Suffix { text: "kd", number_type: :real },
    ],
  }

  expect describe(declared, "0o1u.d2") == "0o1u.d2: misplaced_point at 4"
  expect describe(declared, "0ou.d2") == "0ou.d2: unknown_suffix at 2"
  expect describe(declared, "0o1d0.kd") == "0o1d0.kd: misplaced_point at 5"
  expect describe(declared, "0od0.kd") == "0od0.kd: misplaced_point at 4"
  expect describe(declared, "0o1u. ") == "0o1u = 8#1 u"
  expect describe(declared, "0ou. ") == "0ou: missing_digits at 2"
  expect describe(declared, "0o1d0. ") == "0o1d0 = 8#1"
  expect describe(declared, "0od0. ") == "0od0: missing_digits at 2"
  expect describe(declared, "0o1d0kd-1") == "0o1d0kd = 8#1 kd"
  expect describe(declared, "0od0kd-1") == "0od0kd: missing_digits at 2"
}

fn type_of(source: Str) -> NumberType? { Scanner.new(syntax).scan(source, 0)?.number_type }

test type_of {
  "1"    => :whole
  "1.0"  => :real
  "1e0"  => :real
  "1u8"  => :unsigned(8)
  "1f32" => :float(32)
}

test "a whole suffix and one for reals may share a spelling, as C's L does" {
  long = Suffix { text: "L", number_type: :signed(64) }
  long_double = Suffix { text: "L", number_type: :float(80), only_on_reals: true }
  var suffixes: List<Suffix> = [long, long_double]
  if each(false, true) { suffixes.reverse() }

  scanner = Scanner.new(Syntax { ..syntax, suffixes })
  for whole in ["1L", "0x1L"] {
    expect scanner.scan(whole, 0)?.number_type == long.number_type
  }

  for real in ["1.0L", "1e3L", "0x1p3L"] {
    expect scanner.scan(real, 0)?.number_type == long_double.number_type
  }
}

test "a suffix that starts with a digit of another script can't stand for a fraction" {
  suffixes: List<Suffix> = [Suffix { text: "\u{7c0}", number_type: :real }]
  expect describe(Syntax { ..syntax, suffixes, points: Points { trailing: true } }, "1.\u{7c0}")
    == "1.\u{7c0}: missing_digits at 2"
}
