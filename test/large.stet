// Scans very long literals and a very long source. Any step that took quadratic time would keep
// this running for hours.

import numlit {
  Base, Exponent, FloatFormat, FloatType, Points, Rounding, Scanner, Separators, Suffix, Syntax,
}

const size = 1_000_000

const syntax = Syntax {
  bases: [
    Base { radix: 10, fractions: true, exponent: Exponent { markers: "e" } },
    Base { radix: 16, prefixes: ["0x"] },
    Base { radix: 31, prefixes: ["#"], exponent: Exponent { markers: "z" } },
  ],
  separators: Separators { characters: "_'", repeated: true },
  suffixes: [
    Suffix { text: "u8", number_type: :unsigned(8), radixes: [10, 16] },
    Suffix {
      text: "r",
      number_types: [:float(16), :float_of(FloatType { format: :size(128), strictness: :exact })],
      radixes: [10],
    },
  ],
}

fn check(name: Str, holds: fn() -> Bool fails numlit.ScanError) {
  start = Clock.monotonic()
  if not holds() { panic("wrong answer for {name}") }
  Console.print("{name}: {Clock.monotonic() - start}")
}

fn is_refused(scanner: Scanner, source: Str, problem: numlit.Problem) -> Bool {
  _ = scanner.scan(source, 0) catch e { return e.problem == problem and e.end == source.size }
  false
}

fn rounding_of(scanner: Scanner, source: Str, format: FloatFormat) -> Rounding? {
  literal = scanner.scan(source, 0) else panic("there's a literal")
  literal.float_bits(format)?.rounding
}

fn check_format(scanner: Scanner, format: FloatFormat) {
  nines = "9".repeat(size)
  zeros = "0".repeat(size)
  check("{format}, just under 1", () => rounding_of(scanner, "0.{nines}", format) == :up)
  check("{format}, exactly 1", () => rounding_of(scanner, "1.{zeros}", format) == :exact)
  check("{format}, just over 1", () => rounding_of(scanner, "1.{zeros}1", format) == :down)
  check("{format}, huge", () => rounding_of(scanner, "#{nines}z-{size / 2}", format) is none)
  check("{format}, tiny", () => rounding_of(scanner, "#{nines}z-{size * 6 / 5}", format) == :down)
  check("{format}, a long exponent", () => rounding_of(scanner, "1e-{nines}", format) == :down)
}

fn check_exponent_separators() {
  separators = Separators { ..syntax.separators, before_exponent_digits: true }
  scanner = Scanner.new(Syntax { ..syntax, separators })
  run = "_'".repeat(size)
  check("separators before an exponent", () => scanner.scan("1e{run}5", 0)?.scale.to_int() == 5)
  check("separators before a letter", () => is_refused(scanner, "1e{run}x", :bad_digit))
  check("separators before a sign", () => is_refused(scanner, "1e{run}+5", :misplaced_separator))
  check("many separated signs", () => is_refused(scanner, "1{"xe_'+1".repeat(size)}", :bad_digit))
  check("many bad exponents", () => is_refused(scanner, "1{"xe+_'1".repeat(size)}", :bad_digit))
}

fn check_names_after_points() {
  scanner = Scanner.new(Syntax { ..syntax, points: Points { members: false } })
  check("many names", () => is_refused(scanner, "1u8{".x".repeat(size)}", :misplaced_point))
}

fn count_literals(scanner: Scanner, source: Str) -> Int {
  var count = 0, at = 0
  while at < source.size {
    if scanner.scan(source, at) is some(literal) {
      count += 1
      at = literal.end
    } else {
      at += 1
    }
  }

  count
}

fn main() {
  scanner = Scanner.new(syntax)
  nines = "9".repeat(size)

  source = "0xFF, 1_000, 6.02e23, 255u8, 1..5, ".repeat(size / 5)
  check("many literals", () => count_literals(scanner, source) == size / 5 * 6)
  check("a long fraction", () => scanner.scan("0.{nines}", 0)?.scale.to_int() == -size)
  check(
    "a long exponent",
    () => scanner.scan("1e{nines}", 0)?.scale.magnitude.bit_length() == 3_321_929,
  )
  check("a long value", () => scanner.scan("0x{nines}", 0)?.significand().count_ones() == 2 * size)
  check("many zeros", () => scanner.scan("{"0".repeat(size)}255u8", 0) is not none)
  check("many separators", () => scanner.scan("1{"_'".repeat(size)}2", 0)?.digits == "12")
  check("far out of range", () => is_refused(scanner, "{nines}u8", :out_of_range))
  check("a long error", () => is_refused(scanner, "1{"x.1e+1'_".repeat(size)}1", :bad_digit))
  check("a late point", () => is_refused(scanner, "{nines}e{nines}r.0", :misplaced_point))
  check("a long inexact float", () => is_refused(scanner, "99999.{nines}r", :inexact))
  check_exponent_separators()
  check_names_after_points()

  formats: List<FloatFormat> = [
    :size(16),
    :size(32),
    :size(64),
    :size(80),
    :size(128),
    :custom(2, 1),
  ]
  for format in formats { check_format(scanner, format) }
}
