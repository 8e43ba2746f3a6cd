// Declares the numbers of a small language, and lists the literals in a line of its source.

import numlit {
  Base, Exponent, FloatType, Literal, Scanner, Separators, Suffix, Syntax, Unsuffixed,
}

const syntax = Syntax {
  bases: [
    Base { radix: 10, fractions: true, exponent: Exponent { markers: "eE" } },
    Base { radix: 2, prefixes: ["0b"] },
    Base {
      radix: 16,
      prefixes: ["0x"],
      fractions: true,
      exponent: Exponent { markers: "pP", is_binary: true, is_required: true },
    },
  ],
  separators: Separators { characters: "_" },
  suffixes: [
    Suffix { text: "u8", number_type: :unsigned(8) },
    Suffix { text: "i8", number_type: :signed(8) },
    // Without its list of radixes, this would collide with the digits of 0x1f32.
    Suffix { text: "f32", number_type: :float(32), radixes: [10] },
    Suffix { text: "u", number_types: [:unsigned(32), :unsigned(64)] },
    // This is a bfloat16 that refuses to round.
    Suffix {
      text: "h",
      number_type: :float_of(FloatType { format: :custom(8, 7), strictness: :exact }),
    },
  ],
  unsuffixed: [Unsuffixed { kind: :real, number_types: [:float(64)], radixes: [10] }],
}

const name_characters = ascii_set_where(byte => byte.is_letter() or byte.is_digit() or byte == '_')

fn list_literals(scanner: Scanner, source: Str) {
  var at = 0
  while at < source.size {
    // This language has no subtraction. If yours has, let its parser decide this.
    negated = at > 0 and source[at - 1] == '-'
    start = at - Int(negated)

    found = scanner.scan(source, at, negated) catch error {
      Console.print("{source[start..error.end].pad_end(12)}error: {error.problem.message}")
      at = error.end
      continue
    }

    if found is some(literal) {
      Console.print("{source[start..literal.end].pad_end(12)}{describe(literal)}")
      at = literal.end
    } else if source[at] == '.' {
      // Skip all of a range's points, so that the .5 of 1..5 isn't taken for a literal.
      at = source.skip(at, ".")
    } else {
      // Skip a whole name, so that the 2 of log2 isn't taken for a literal.
      at = max(source.skip(at, name_characters), at + 1)
    }
  }
}

fn describe(literal: Literal) -> Text {
  if literal.to_integer() is some(integer) { return "{literal.number_type} {integer}" }

  sign = if literal.is_negative { "-" } else { "" }
  exact = "{sign}{literal.significand()} × {literal.scale_base}^{literal.scale}"
  float = literal.number_type.float_type() else return "{literal.number_type} {exact}"
  bits = literal.float_bits(float.format) else panic("a literal fits its own type")
  "float {float.format} {exact}, bits {bits.pattern.to_radix(16)} ({bits.rounding})"
}

fn main() {
  scanner = Scanner.new(syntax)
  list_literals(scanner, "log2(0xFF, 1_000, 6.02e23, 0x1.8p3, 0.1f32, 255u8, -128i8, 128i8, 0b102)")
  list_literals(scanner, "for i in 1..5 \{ 7.max(i) }")
  list_literals(scanner, "[7u, 4294967296u, 1e39f32, -0.5h, 0.1h, 1e-50h]")

  careless = Syntax { ..syntax, suffixes: [Suffix { text: "f32", number_type: :float(32) }] }
  for flaw in numlit.audit(careless) { Console.print("audit: {flaw}") }
}
