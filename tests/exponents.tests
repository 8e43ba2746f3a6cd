import numlit { Base, Exponent, Points, Separators, Syntax }
import ./helpers { describe, hexadecimal_float, sample, separated }

const syntax = Syntax {
  bases: [
    Base { radix: 10, fractions: true, exponent: Exponent { markers: "eE" } },
    hexadecimal_float,
    Base { radix: 3, prefixes: ["0t"], fractions: true, exponent: Exponent { markers: "e" } },
    Base { radix: 2, prefixes: ["0b"] },
  ],
  separators: Separators { characters: "_" },
}

fn scanned(source: Str) -> Text { describe(syntax, source) }

test scanned {
  "6.02e23"    => "6.02e23 = 602 * 10^21"
  "1E+0_5+1"   => "1E+0_5 = 1 * 10^5"
  "1.5e-3"     => "1.5e-3 = 15 * 10^-4"
  "1e-0"       => "1e-0 = 1"
  "0x1.8p3"    => "0x1.8p3 = 16#18 * 2^-1"
  "0x1p-10"    => "0x1p-10 = 16#1 * 2^-10"
  "0t1.2e19"   => "0t1.2e19 = 3#12 * 3^18"
  "0x1e+5"     => "0x1e = 16#1e"
  "1e5.max"    => "1e5 = 1 * 10^5"
  "1.e5"       => "1 = 1"
  "0x1.ap3"    => "0x1.ap3 = 16#1a * 2^-1"
  "0x1.abs"    => "0x1 = 16#1"
  "0xFF.add"   => "0xFF = 16#FF"
  "0xFF.cap-x" => "0xFF = 16#FF"
  "0xFF.cap-1" => "0xFF.cap-1 = 16#FFca * 2^-9"
  "0x10.dp2px" => "0x10.dp2px: bad_digit at 8"
  "1e"         => "1e: missing_digits at 2"
  "1e+ 2"      => "1e+: missing_digits at 3"
  "1e+x5"      => "1e+x5: bad_digit at 3"
  "1e_5"       => "1e_5: misplaced_separator at 2"
  "1e-_5"      => "1e-_5: misplaced_separator at 3"
  "1_e5"       => "1_e5: misplaced_separator at 1"
  "1e5.5"      => "1e5.5: misplaced_point at 3"
  "1e5e"       => "1e5e: bad_digit at 3"
  "0x1.8"      => "0x1.8: missing_exponent at 5"
  "0x1p1A"     => "0x1p1A: bad_digit at 5"
  "0xp3"       => "0xp3: missing_digits at 2"
  "0b1e5"      => "0b1e5: bad_digit at 3"
  "0x1G.Ap-3"  => "0x1G.Ap-3: bad_digit at 3"
  "0x1.ap_-3"  => "0x1 = 16#1"
  "0x1G.Ap_-3" => "0x1G: bad_digit at 3"
  "0x1.8p_-3"  => "0x1.8p_-3: misplaced_separator at 6"
  "1xe+y"      => "1xe: bad_digit at 1"
  "1x.5e-3-1"  => "1x.5e-3: bad_digit at 1"
}

test "without members, an exponent may follow a trailing point" {
  as_in_c = Syntax { ..syntax, points: Points { trailing: true, members: false } }
  expect describe(as_in_c, "1.e5") == "1.e5 = 1 * 10^5"
  expect describe(as_in_c, "1e5.x") == "1e5.x: misplaced_point at 3"

  as_in_json = Syntax { ..syntax, points: Points { members: false } }
  expect describe(as_in_json, "1.e5") == "1.e5: missing_digits at 2"
}

test "a separator before an exponent's sign doesn't split the error" {
  before_exponent_digits = each(false, true)
  underscore = Separators { characters: "_", before_exponent_digits }
  expect separated(sample, underscore, "1.5e_-3f32") == "1.5e_-3f32: misplaced_separator at 4"
  expect separated(sample, underscore, "1e__+5") == "1e__+5: misplaced_separator at 2"
  expect separated(sample, underscore, "1xe_+5") == "1xe_+5: bad_digit at 1"
  expect separated(sample, Separators { characters: "'", before_exponent_digits }, "1e'+5")
    == "1e'+5: misplaced_separator at 2"
}

test "an error only takes a sign that's an exponent's" {
  expect describe(sample, "1e_+y") == "1e_: misplaced_separator at 2"
  expect describe(sample, "1xe+y") == "1xe: bad_digit at 1"
  expect describe(sample, "1e+") == "1e+: missing_digits at 3"
  expect describe(sample, "1e+y") == "1e+y: bad_digit at 3"
  expect describe(sample, "0x1e_+5") == "0x1e_: misplaced_separator at 4"
  expect separated(sample, Separators { characters: "'" }, "1e'+y") == "1e: missing_digits at 2"

  decimal = Base { radix: 10, prefixes: ["0d"], exponent: Exponent { markers: "d" } }
  expect describe(Syntax { ..sample, bases: [decimal] }, "0d_+5") == "0d_: misplaced_separator at 2"
}

test "an exponent may be of any size" {
  expect scanned("1.5e-9223372036854775808")
    == "1.5e-9223372036854775808 = 15 * 10^-9223372036854775809"
  huge = "1234567890".repeat(each(1..30))
  expect scanned("1e{huge}") == "1e{huge} = 1 * 10^{huge}"
}

test "a binary exponent counts the bits of each digit after the point" {
  bits = each(1..=5)
  exponent = Exponent { markers: "z", is_binary: true }
  base = Base { radix: 1 << bits, fractions: true, exponent }
  binary = Syntax { bases: [base], points: Points { members: false } }
  expect describe(binary, "1.01z1") == "1.01z1 = {1 << bits}#101 * 2^{1 - 2 * bits}"
}
