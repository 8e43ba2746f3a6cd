// Tests the choice that lets a separator come before an exponent's first digit.

import numlit { Base, Exponent, Points, Separators, Suffix, Syntax, audit }
import ./helpers { bits_of, describe, hexadecimal_float, literal_of, outcome, separated }

const separators = Separators { characters: "_", before_exponent_digits: true }

const syntax = Syntax {
  bases: [
    Base { radix: 10, fractions: true, exponent: Exponent { markers: "eE" } },
    hexadecimal_float,
  ],
  separators,
  suffixes: [
    Suffix { text: "f32", number_type: :float(32), radixes: [10] },
    Suffix { text: "u8", number_type: :unsigned(8), radixes: [10] },
  ],
}

fn scanned(source: Str) -> Text { describe(syntax, source) }

test scanned {
  "1e_5"        => "1e_5 = 1 * 10^5"
  "6.02E+_23"   => "6.02E+_23 = 602 * 10^21"
  "1.5e-_3"     => "1.5e-_3 = 15 * 10^-4"
  "1e_1_0"      => "1e_1_0 = 1 * 10^10"
  "0x1.8p_3"    => "0x1.8p_3 = 16#18 * 2^-1"
  "0x1e_5"      => "0x1e_5 = 16#1e5"
  "1e_5..9"     => "1e_5 = 1 * 10^5"
  "1.e_5"       => "1 = 1"
  "1._5"        => "1 = 1"
  "0x1.ap_3"    => "0x1.ap_3 = 16#1a * 2^-1"
  "0x1.ap-_3"   => "0x1.ap-_3 = 16#1a * 2^-7"
  "0xFF.cap_x"  => "0xFF = 16#FF"
  "0xFF.cap-_x" => "0xFF = 16#FF"
  "1e__5"       => "1e__5: misplaced_separator at 3"
  "0x1.ap__3"   => "0x1.ap__3: misplaced_separator at 7"
  "1e_5_"       => "1e_5_: misplaced_separator at 4"
  "0x_FF"       => "0x_FF: misplaced_separator at 2"
  "1_e_5"       => "1_e_5: misplaced_separator at 1"
  "1e_"         => "1e_: misplaced_separator at 2"
  "1e+_"        => "1e+_: misplaced_separator at 3"
  "1e_39f32"    => "1e_39f32: out_of_range at 0"
  "1e_2u8"      => "1e_2u8: not_whole at 4"
  "1e_x"        => "1e_x: bad_digit at 1"
  "1e+_x"       => "1e+_x: bad_digit at 4"
  "1xe+_5"      => "1xe+_5: bad_digit at 1"
  "1xe+_y"      => "1xe: bad_digit at 1"
  "0x1G.Ap-_3"  => "0x1G.Ap-_3: bad_digit at 3"
  "0x1.ap-_５"  => "0x1.ap-_５: bad_digit at 8"
}

test "the separator leaves a literal its type" {
  expect outcome(syntax, "1e_5") == :typed(:real)
  expect outcome(syntax, "1e_3f32") == :typed(:float(32))
  expect literal_of(syntax, "0x1e_5").to_integer()?.to_int() == 485
}

test "the separator leaves a literal its bits" {
  expect bits_of(literal_of(syntax, "0x1.8p_3"), :size(32)) == "41400000 exact"
  expect bits_of(literal_of(syntax, "0x1p-_2"), :size(32)) == "3E800000 exact"
  expect bits_of(literal_of(syntax, "1e_3f32"), :size(32)) == "447A0000 exact"
}

test "the choice is independent of the others" {
  on = Separators {
    ..separators,
    after_prefix: each(false, true),
    repeated: each(false, true),
    before_suffix: each(false, true),
    trailing: each(false, true),
  }

  expect separated(syntax, on, "1e_5") == "1e_5 = 1 * 10^5"
  expect separated(syntax, on, "1e_+5") == "1e_+5: misplaced_separator at 2"
  expect (separated(syntax, on, "0x_FF") == "0x_FF = 16#FF") == on.after_prefix
  expect (separated(syntax, on, "1e__5") == "1e__5 = 1 * 10^5") == on.repeated
  expect (separated(syntax, on, "1e_5_") == "1e_5_ = 1 * 10^5") == on.trailing

  off = Separators { ..on, before_exponent_digits: false }
  expect separated(syntax, off, "1e_5") == "1e_5: misplaced_separator at 2"
  expect separated(syntax, off, "1e+_5") == "1e+_5: misplaced_separator at 3"
  expect separated(syntax, off, "1e_x") == "1e_x: misplaced_separator at 2"
  expect separated(syntax, off, "1xe+_5") == "1xe: bad_digit at 1"
  expect separated(syntax, off, each("0x1.ap_3", "0x1.ap-_3")) == "0x1 = 16#1"
}

test "an exponent needs a digit, even if separators may trail" {
  trailing = Separators { ..separators, trailing: true }
  expect separated(syntax, trailing, "1e_") == "1e_: missing_digits at 3"
  expect separated(syntax, trailing, "1e+_") == "1e+_: missing_digits at 4"
}

test "any declared separator may start an exponent's digits" {
  quotes = Separators { ..separators, characters: each("'", "_'") }
  expect separated(syntax, quotes, "1e'5") == "1e'5 = 1 * 10^5"
  expect separated(syntax, quotes, "1e-'5") == "1e-'5 = 1 * 10^-5"
  expect separated(syntax, quotes, "0x1.ap'3") == "0x1.ap'3 = 16#1a * 2^-1"
  expect separated(syntax, quotes, "1e' ") == "1e: missing_digits at 2"
}

test "without members, a separator still can't follow a point" {
  as_in_c = Syntax { ..syntax, points: Points { trailing: true, members: false } }
  expect describe(as_in_c, "1.e_5") == "1.e_5 = 1 * 10^5"
  expect describe(as_in_c, "1._5e_5") == "1._5e_5: misplaced_separator at 2"
}

fn with_suffix(text: Str) -> Syntax {
  Syntax { ..syntax, suffixes: [Suffix { text, number_type: :real, radixes: [10] }] }
}

test "a suffix collides if the choice makes it the start of an exponent" {
  text = each("e_5", "E_5m", "e__5")
  expect audit(with_suffix(text))
    == [numlit.Flaw { kind: :suffix_is_exponent, subject: text, example: "1{text}" }]

  by_default = Syntax { ..with_suffix(text), separators: Separators { characters: "_" } }
  expect describe(by_default, "1{text}") == "1{text} = 1 {text}"
}

test "a suffix may start with a marker and a separator, if no digit comes next" {
  text = each("e_", "e_m", "e_m5")
  expect describe(with_suffix(text), "1{text}+5") == "1{text} = 1 {text}"
  expect describe(with_suffix(text), "1e_5{text}") == "1e_5{text} = 1 * 10^5 {text}"
}
