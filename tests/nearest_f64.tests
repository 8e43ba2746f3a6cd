import numlit { Base, Exponent, Scanner, Syntax }
import random
import ./helpers { hexadecimal_float, literal_of, sample }

const syntax = Syntax {
  bases: [
    Base { radix: 10, fractions: true, exponent: Exponent { markers: "e" } },
    hexadecimal_float,
  ],
}

fn nearest(source: Str) -> F64? { Scanner.new(syntax).scan(source, 0)?.nearest_f64() }

test "a value rounds to the nearest float, or to none if it's too large" {
  expect nearest("6.02e23") == 6.02e23
  expect nearest("0x1.8p3") == 12.0
  expect nearest("9007199254740993") == 9007199254740992.0
  expect nearest("9007199254740993.000000000000000000001") == 9007199254740994.0
  expect nearest("0x1p-1074") == 5e-324
  expect nearest("0x1p-1075") == 0.0
  expect nearest("0x1.01p-1075") == 5e-324
  expect nearest("0x1.fffffffffffff7p1023") == 1.7976931348623157e308
  expect nearest("0x1.fffffffffffff8p1023") is none
  expect nearest("0x0.1p1027") == 8.98846567431158e307
  expect nearest("1e99999999999999999999") is none
  expect nearest("0e99999999999999999999") == 0.0
  expect nearest("1e-99999999999999999999") == 0.0
}

test "a decimal rounds as the standard library's does" (whole: u32, fraction: u64, exponent: i16) {
  source = "{whole}.{fraction}e{exponent % 400}"
  expect nearest(source) == source.to_float()
}

test "a negated literal is a negative float, even if it's zero" {
  scanner = Scanner.new(syntax)
  expect scanner.scan("1.5", 0, negated: true)?.nearest_f64() == -1.5
  expect scanner.scan("0.0", 0, negated: true)?.nearest_f64()?.bits() == 0x8000_0000_0000_0000
}

fn nearest_bits(source: Str) -> u64? { literal_of(sample, source).nearest_f64()?.bits() }

test nearest_bits {
  "2.4703282292062327e-324" => 0
  "2.4703282292062328e-324" => 1
  "1.7976931348623158e308"  => 0x7FEF_FFFF_FFFF_FFFF
  "1.7976931348623159e308"  => none
  "-1e-999"                 => 0x8000_0000_0000_0000
  "-1e999"                  => none
}

test "a fraction of any radix has a nearest F64" {
  ternary = Base { radix: 3, prefixes: ["0t"], fractions: true }
  third = literal_of(Syntax { ..sample, bases: sample.bases + [ternary] }, "0t0.1")
  expect third.nearest_f64()?.bits() == 0x3FD5_5555_5555_5555
}

test "the nearest F64 has the proved bits in any radix, even at the ends of its range" (seed: Int) {
  var rng = random.new(seed)
  for radix in 2..=35 {
    base = Base { radix, prefixes: ["0#"], exponent: Exponent { markers: "z" } }
    digits = List.filled_by(1 + rng.below(30), _ => rng.below(radix).to_radix(radix, 1)).join("")
    power_of_two = [-1075.0, -1022.0, 0.0, 53.0, 1024.0][rng.below(5)]
    top = (power_of_two * 2.0.ln() / F64(radix).ln()).to_int() else panic("it's small")
    for scale in top - digits.size - 2..=top + 2 {
      source = "{"-".repeat(rng.below(2))}0#{digits}z{scale}"
      literal = literal_of(Syntax { bases: [base] }, source)
      expect literal.nearest_f64()?.bits() == literal.float_bits(:size(64))?.pattern.to_u64()
    }
  }
}
