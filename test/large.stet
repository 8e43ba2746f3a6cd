// Scans very long literals and a very long source. Any step that took quadratic time would keep
// this running for hours.

import numlit { Base, Exponent, Scanner, Separators, Suffix, Syntax }

const size = 1_000_000

const syntax = Syntax {
  bases: [
    Base { radix: 10, fractions: true, exponent: Exponent { markers: "e" } },
    Base { radix: 16, prefixes: ["0x"] },
  ],
  separators: Separators { characters: "_'", repeated: true },
  suffixes: [Suffix { text: "u8", number_type: :unsigned(8) }],
}

fn check(name: Str, holds: fn() -> Bool fails numlit.ScanError) {
  start = Clock.monotonic()
  if not holds() { panic("wrong answer for {name}") }
  Console.print("{name}: {Clock.monotonic() - start}")
}

fn is_refused(scanner: Scanner, source: Str, problem: numlit.Problem) -> Bool {
  _ = scanner.scan(source, 0) catch e { return e.problem == problem and e.end == source.size }
  false
}

fn count_literals(scanner: Scanner, source: Str) -> Int {
  var count = 0, at = 0
  while at < source.size {
    if scanner.scan(source, at) is some(literal) {
      count += 1
      at = literal.end
    } else {
      at += 1
    }
  }

  count
}

fn main() {
  scanner = Scanner.new(syntax)
  nines = "9".repeat(size)

  source = "0xFF, 1_000, 6.02e23, 255u8, 1..5, ".repeat(size / 5)
  check("many literals", () => count_literals(scanner, source) == size / 5 * 6)
  check("a long fraction", () => scanner.scan("0.{nines}", 0)?.scale.to_int() == -size)
  check(
    "a long exponent",
    () => scanner.scan("1e{nines}", 0)?.scale.magnitude.bit_length() == 3_321_929,
  )
  check("a long value", () => scanner.scan("0x{nines}", 0)?.significand().count_ones() == 2 * size)
  check("many zeros", () => scanner.scan("{"0".repeat(size)}255u8", 0) is not none)
  check("many separators", () => scanner.scan("1{"_'".repeat(size)}2", 0)?.digits == "12")
  check("far out of range", () => is_refused(scanner, "{nines}u8", :out_of_range))
  check("a long error", () => is_refused(scanner, "1{"x.1e+1'_".repeat(size)}1", :bad_digit))
}
