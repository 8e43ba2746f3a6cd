import numlit { Base, Exponent, Scanner, Syntax }

const syntax = Syntax {
  bases: [
    Base { radix: 10, fractions: true, exponent: Exponent { markers: "e" } },
    Base {
      radix: 16,
      prefixes: ["0x"],
      fractions: true,
      exponent: Exponent { markers: "p", is_binary: true, is_required: true },
    },
  ],
}

fn nearest(source: Str) -> F64? { Scanner.new(syntax).scan(source, 0)?.nearest_f64() }

test "a value rounds to the nearest float, or to none if it's too large" {
  expect nearest("6.02e23") == 6.02e23
  expect nearest("0x1.8p3") == 12.0
  expect nearest("9007199254740993") == 9007199254740992.0
  expect nearest("9007199254740993.000000000000000000001") == 9007199254740994.0
  expect nearest("0x1p-1074") == 5e-324
  expect nearest("0x1p-1075") == 0.0
  expect nearest("0x1.01p-1075") == 5e-324
  expect nearest("0x1.fffffffffffff7p1023") == 1.7976931348623157e308
  expect nearest("0x1.fffffffffffff8p1023") is none
  expect nearest("0x0.1p1027") == 8.98846567431158e307
  expect nearest("1e99999999999999999999") is none
  expect nearest("0e99999999999999999999") == 0.0
  expect nearest("1e-99999999999999999999") == 0.0
}

test "a decimal rounds as the standard library's does" (whole: u32, fraction: u64, exponent: i16) {
  source = "{whole}.{fraction}e{exponent % 400}"
  expect nearest(source) == source.to_float()
}

test "a negated literal is a negative float, even if it's zero" {
  scanner = Scanner.new(syntax)
  expect scanner.scan("1.5", 0, negated: true)?.nearest_f64() == -1.5
  expect scanner.scan("0.0", 0, negated: true)?.nearest_f64()?.bits() == 0x8000_0000_0000_0000
}
