import numlit { Base, Scanner, Separators, Syntax, audit }
import ./helpers { describe, sample, separated }

const syntax = Syntax { bases: [Base { radix: 10 }, Base { radix: 16, prefixes: ["0x", "$"] }] }

fn strict(source: Str) -> Text { separated(syntax, Separators { characters: "_'" }, source) }

test strict {
  "1_000_000" => "1_000_000 = 1000000"
  "1'0_0"     => "1'0_0 = 100"
  "0xF_F"     => "0xF_F = 16#FF"
  "1'000' "   => "1'000 = 1000"
  "_1"        => "no literal"
  "$_F"       => "no literal"
  "1_ "       => "1_: misplaced_separator at 1"
  "1__0"      => "1__0: misplaced_separator at 2"
  "1''0"      => "1''0: misplaced_separator at 2"
  "0x_F"      => "0x_F: misplaced_separator at 2"
  "0_x1"      => "0_x1: bad_digit at 2"
  "1'x00'000" => "1'x00'000: bad_digit at 2"
}

fn lenient(source: Str) -> Text {
  separated(
    syntax,
    Separators { characters: "_", after_prefix: true, repeated: true, trailing: true },
    source,
  )
}

test lenient {
  "1__0_"  => "1__0_ = 10"
  "0x__F_" => "0x__F_ = 16#F"
  "$_F"    => "$_F = 16#F"
  "$_"     => "no literal"
  "_1"     => "no literal"
  "0x_"    => "0x_: missing_digits at 3"
  "1'000"  => "1 = 1"
}

test "each option allows its own place, and no other" (
  after_prefix: Bool,
  repeated: Bool,
  trailing: Bool,
) {
  separators = Separators { characters: "_", after_prefix, repeated, trailing }
  expect (separated(syntax, separators, "0x_1") == "0x_1 = 16#1") == after_prefix
  expect (separated(syntax, separators, "1__2") == "1__2 = 12") == repeated
  expect (separated(syntax, separators, "1_") == "1_ = 1") == trailing
}

test "an underscore that isn't declared is a bad digit" {
  expect describe(Syntax {}, "1_000") == "1_000: bad_digit at 1"
}

test "a separator that also comes between values joins them, and passes the audit" {
  commas = Syntax { ..sample, separators: Separators { characters: "," } }
  expect audit(commas).is_empty()

  joined = try Scanner.new(commas).scan("f(1,2)", 2)
  expect joined.to_integer()?.to_int() == 12 and joined.end == 5
  spaced = try Scanner.new(commas).scan("f(1, 2)", 2)
  expect spaced.to_integer()?.to_int() == 1 and spaced.end == 3
}
