import numlit { Base, Exponent, Points, ScanError, Scanner, Separators, Syntax }
import ./helpers { describe, sample }

fn with_points(points: Points, source: Str) -> Text {
  bases: List<Base> = [
    Base { radix: 10, fractions: true },
    Base { radix: 8, prefixes: ["0o", "@"], fractions: true },
    Base { radix: 2, prefixes: ["0b"] },
  ]

  describe(Syntax { bases, separators: Separators { characters: "_" }, points }, source)
}

fn between_digits(source: Str) -> Text { with_points(Points {}, source) }

test between_digits {
  "1.50"      => "1.50 = 150 * 10^-2"
  "1_0.0_1"   => "1_0.0_1 = 1001 * 10^-2"
  "0o1.4"     => "0o1.4 = 8#14 * 8^-1"
  "1.max"     => "1 = 1"
  "1.élan"    => "1 = 1"
  "1._5"      => "1 = 1"
  "1.5.max"   => "1.5 = 15 * 10^-1"
  "1.5..2.5"  => "1.5 = 15 * 10^-1"
  "1. "       => "1 = 1"
  ".5"        => "no literal"
  "0o.4"      => "0o.4: missing_digits at 2"
  "0o1.48"    => "0o1.48: bad_digit at 5"
  "0b1.1"     => "0b1.1: misplaced_point at 3"
  "1.2.3"     => "1.2.3: misplaced_point at 3"
  "1x2.5.max" => "1x2.5: bad_digit at 1"
  "1_.5"      => "1_.5: misplaced_separator at 1"
  "1.5_"      => "1.5_: misplaced_separator at 3"
}

fn bare(source: Str) -> Text {
  with_points(Points { leading: true, trailing: true }, source)
}

test bare {
  ".5"    => ".5 = 5 * 10^-1"
  "@.4"   => "@.4 = 8#4 * 8^-1"
  "1."    => "1. = 1"
  "1.+2"  => "1. = 1"
  "1.max" => "1 = 1"
  "0b1."  => "0b1 = 2#1"
  "."     => "no literal"
  "..5"   => "no literal"
  ".max"  => "no literal"
  "0o."   => "0o.: missing_digits at 2"
}

fn no_members(source: Str) -> Text { with_points(Points { members: false }, source) }

test no_members {
  "1.max"   => "1.max: bad_digit at 2"
  "1._5"    => "1._5: misplaced_separator at 2"
  "1.5.max" => "1.5.max: misplaced_point at 3"
  "0b1.max" => "0b1.max: misplaced_point at 3"
}

test "a range is never part of a literal" (points: Points) {
  expect with_points(points, each("1..5", "1..", "1..=5", "1...5")) == "1 = 1"
}

test "a language with no fractions leaves every point alone" (points: Points) {
  expect describe(Syntax { points }, each("0.1", "0.", "0.max")) == "0 = 0"
  expect describe(Syntax { points }, ".1") == "no literal"
}

test "a separator can't stand in for the digits before a point" {
  syntax = Syntax {
    bases: [Base { radix: 8, prefixes: ["0o"], fractions: true }],
    separators: Separators { characters: "_", after_prefix: true, trailing: true },
    points: Points { leading: true },
  }

  expect describe(syntax, "0o_.1") == "0o_.1: missing_digits at 3"
}

test "a symbol before a member doesn't start a literal" {
  exponent = Exponent { markers: "p", is_required: true }
  syntax = Syntax {
    bases: [Base { radix: 16, prefixes: ["$"], fractions: true, exponent }],
    points: Points { leading: true },
  }

  expect describe(syntax, each("$.each", "$.map")) == "no literal"
  expect describe(syntax, "$.ep1") == "$.ep1 = 16#e"
}

test "a digit of another script doesn't split a literal at its point or its sign" {
  exponent = Exponent { markers: "p", is_required: true }
  syntax = Syntax {
    bases: [
      Base { radix: 10, fractions: true, exponent: Exponent { markers: "e" } },
      Base { radix: 16, prefixes: ["0x"], fractions: true, exponent },
    ],
  }

  expect describe(syntax, "1.５") == "1.５: bad_digit at 2"
  expect describe(syntax, "3.١4e+2") == "3.١4e+2: bad_digit at 2"
  expect describe(syntax, "1.2.５") == "1.2.５: misplaced_point at 3"
  expect describe(syntax, "1５e+５") == "1５e+５: bad_digit at 1"
  expect describe(syntax, "0x1.ap+５") == "0x1.ap+５: bad_digit at 7"
  expect describe(syntax, "1.五") == "1 = 1"
}

test "a point after a good suffix is blamed, and not the suffix" {
  expect describe(sample, "1u8.0") == "1u8.0: misplaced_point at 3"
  expect describe(sample, "256u8.0") == "256u8.0: misplaced_point at 5"
  expect describe(sample, "1.5f32.0") == "1.5f32.0: misplaced_point at 6"
  expect describe(sample, "1u8.0.0") == "1u8.0.0: misplaced_point at 3"
}

test "a point after a suffix isn't blamed if the text before it is misspelled" {
  expect describe(sample, "1u7.0") == "1u7.0: unknown_suffix at 1"
  expect describe(sample, "1.0u8.0") == "1.0u8.0: unknown_suffix at 3"
  expect describe(sample, "1_u8.0") == "1_u8.0: unknown_suffix at 2"
  expect describe(Syntax { ..sample, leading_zeros: :refused }, "01u8.0")
    == "01u8.0: unknown_suffix at 2"
}

test "a point after an octal's suffix is blamed if the digits are octal, whatever their size" {
  octal = Syntax { ..sample, leading_zeros: :octal }
  expect describe(octal, "017u8.0") == "017u8.0: misplaced_point at 5"
  expect describe(octal, "0400u8.0") == "0400u8.0: misplaced_point at 6"
  expect describe(octal, "018u8.0") == "018u8.0: unknown_suffix at 3"
}

test "a point after a suffix is blamed at any offset, even if the literal is negated" {
  expect Scanner.new(sample).scan("x = -1u8.0;", 5, negated: true) fails ScanError {
    start: 5,
    end: 10,
    at: 8,
    problem: :misplaced_point,
  }
}

const without_members = Syntax { ..sample, points: Points { trailing: true, members: false } }

fn sample_without_members(source: Str) -> Text { describe(without_members, source) }

test sample_without_members {
  "0x1.F"     => "0x1.F: misplaced_point at 3"
  "1.5.x"     => "1.5.x: misplaced_point at 3"
  "1u8.e5"    => "1u8.e5: misplaced_point at 3"
  "1u8.e+5"   => "1u8.e+5: misplaced_point at 3"
  "1.5.e+5"   => "1.5.e+5: misplaced_point at 3"
  "0x1.e+5"   => "0x1.e: misplaced_point at 3"
  "1_u8.x"    => "1_u8.x: unknown_suffix at 2"
  "0x1._G"    => "0x1._G: misplaced_point at 3"
  "1.5.é.x.2" => "1.5.é.x.2: misplaced_point at 3"
  "1.x.y"     => "1.x.y: bad_digit at 2"
  "1.5.x..y"  => "1.5.x: misplaced_point at 3"
  "0x1..F"    => "0x1 = 16#1"
  "0x1. "     => "0x1 = 16#1"
  "1.e5"      => "1.e5 = 1 * 10^5"
}

test "a point and a name are left alone with members, or if no base has fractions" {
  expect describe(sample, "0x1.F") == "0x1 = 16#1"
  expect describe(sample, "1u8.max") == "1u8 = 1 u8"

  bases = sample.bases.map(base => Base { ..base, fractions: false })
  expect describe(Syntax { ..without_members, bases }, "0x1.F") == "0x1 = 16#1"
}
