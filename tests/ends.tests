// Tests where a mistyped literal ends, and what its error says.

import numlit { Base, Exponent, Points, Separators, Suffix, Syntax }
import ./helpers { describe }

const syntax = Syntax {
  bases: [
    Base { radix: 10, fractions: true, exponent: Exponent { markers: "eE" } },
    Base { radix: 16, prefixes: ["0x"] },
  ],
  separators: Separators { characters: "_" },
  points: Points { trailing: true },
  suffixes: [
    Suffix { text: "u8", number_type: :unsigned(8) },
    Suffix { text: "f32", number_type: :float(32), radixes: [10] },
  ],
}

fn scanned(source: Str) -> Text { describe(syntax, source) }

test "an enclosing mark is a bad digit" {
  source = each("1\u{20e3}2", "1\u{fe0f}\u{20e3}2", "1\u{488}2")
  expect scanned(source) == "{source}: bad_digit at 1"
  expect scanned("2×3") == "2 = 2"
}
