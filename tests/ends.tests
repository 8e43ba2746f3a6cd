// Tests where a mistyped literal ends, and what its error says.

import numlit { Base, Exponent, Points, Separators, Suffix, Syntax }
import unicode
import ./helpers { describe, sample }

const syntax = sample

fn scanned(source: Str) -> Text { describe(syntax, source) }

test "an enclosing mark is a bad digit" {
  source = each("1\u{20e3}2", "1\u{fe0f}\u{20e3}2", "1\u{488}2")
  expect scanned(source) == "{source}: bad_digit at 1"
  expect scanned("2×3") == "2 = 2"
}

test "every combining mark counts just as an accent does" {
  for code in 0..=0x10FFFF {
    mark = Char.of(u32(code)) else continue
    if not unicode.category(mark).label.starts_with("M") { continue }

    for head in ["1", "0x1", "1.", "1.5", "1e+", "1u8", "1_", "1x"] {
      accented = scanned("{head}\u{301}2")
      expect scanned("{head}{mark}2") == accented.replace("\u{301}", "{mark}")
    }
  }
}

fn separated(separators: Separators, source: Str) -> Text {
  describe(Syntax { ..syntax, separators }, source)
}

test "a separator before an exponent's sign doesn't split the error" {
  before_exponent_digits = each(false, true)
  underscore = Separators { characters: "_", before_exponent_digits }
  expect separated(underscore, "1.5e_-3f32") == "1.5e_-3f32: misplaced_separator at 4"
  expect separated(underscore, "1e__+5") == "1e__+5: misplaced_separator at 2"
  expect separated(underscore, "1xe_+5") == "1xe_+5: bad_digit at 1"
  expect separated(Separators { characters: "'", before_exponent_digits }, "1e'+5")
    == "1e'+5: misplaced_separator at 2"
}

test "an error only takes a sign that's an exponent's" {
  expect scanned("1e_+y") == "1e_: misplaced_separator at 2"
  expect scanned("1xe+y") == "1xe: bad_digit at 1"
  expect scanned("1e+") == "1e+: missing_digits at 3"
  expect scanned("1e+y") == "1e+y: bad_digit at 3"
  expect scanned("0x1e_+5") == "0x1e_: misplaced_separator at 4"
  expect separated(Separators { characters: "'" }, "1e'+y") == "1e: missing_digits at 2"

  decimal = Base { radix: 10, prefixes: ["0d"], exponent: Exponent { markers: "d" } }
  expect describe(Syntax { ..syntax, bases: [decimal] }, "0d_+5") == "0d_: misplaced_separator at 2"
}

test "a sign after a suffix is an operator, even if the suffix is a marker and a separator" {
  suffixes: List<Suffix> = [Suffix { text: "e_", number_type: :real, radixes: [10] }]
  expect describe(Syntax { ..syntax, suffixes }, "1e_+5") == "1e_ = 1 e_"
  expect describe(Syntax { ..syntax, suffixes }, "1__0e_+5") == "1__0e_: misplaced_separator at 2"
}

test "a point after a good suffix is blamed, and not the suffix" {
  expect scanned("1u8.0") == "1u8.0: misplaced_point at 3"
  expect scanned("256u8.0") == "256u8.0: misplaced_point at 5"
  expect scanned("1.5f32.0") == "1.5f32.0: misplaced_point at 6"
  expect scanned("1u8.0.0") == "1u8.0.0: misplaced_point at 3"
}

test "a point after a suffix isn't blamed if the text before it is misspelled" {
  expect scanned("1u7.0") == "1u7.0: unknown_suffix at 1"
  expect scanned("1.0u8.0") == "1.0u8.0: unknown_suffix at 3"
  expect scanned("1_u8.0") == "1_u8.0: unknown_suffix at 2"
  expect describe(Syntax { ..syntax, leading_zeros: :refused }, "01u8.0")
    == "01u8.0: unknown_suffix at 2"
}

const without_members = Syntax { ..syntax, points: Points { trailing: true, members: false } }

fn no_members(source: Str) -> Text { describe(without_members, source) }

test no_members {
  "0x1.F"     => "0x1.F: misplaced_point at 3"
  "1.5.x"     => "1.5.x: misplaced_point at 3"
  "1u8.e5"    => "1u8.e5: misplaced_point at 3"
  "1u8.e+5"   => "1u8.e+5: misplaced_point at 3"
  "0x1._G"    => "0x1._G: misplaced_point at 3"
  "1.5.é.x.2" => "1.5.é.x.2: misplaced_point at 3"
  "1.x.y"     => "1.x.y: bad_digit at 2"
  "1.5.x..y"  => "1.5.x: misplaced_point at 3"
  "0x1..F"    => "0x1 = 16#1"
  "0x1. "     => "0x1 = 16#1"
  "1.e5"      => "1.e5 = 1 * 10^5"
}

test "a point and a name are left alone with members, or if no base has fractions" {
  expect scanned("0x1.F") == "0x1 = 16#1"
  expect scanned("1u8.max") == "1u8 = 1 u8"

  bases = syntax.bases.map(base => Base { ..base, fractions: false })
  expect describe(Syntax { ..without_members, bases }, "0x1.F") == "0x1 = 16#1"
}
