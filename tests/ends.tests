// Tests where a mistyped literal ends, and what its error says.

import numlit { Base, Exponent, Points, Separators, Suffix, Syntax }
import unicode
import ./helpers { describe }

const syntax = Syntax {
  bases: [
    Base { radix: 10, fractions: true, exponent: Exponent { markers: "eE" } },
    Base { radix: 16, prefixes: ["0x"] },
  ],
  separators: Separators { characters: "_" },
  points: Points { trailing: true },
  suffixes: [
    Suffix { text: "u8", number_type: :unsigned(8) },
    Suffix { text: "f32", number_type: :float(32), radixes: [10] },
  ],
}

fn scanned(source: Str) -> Text { describe(syntax, source) }

test "an enclosing mark is a bad digit" {
  source = each("1\u{20e3}2", "1\u{fe0f}\u{20e3}2", "1\u{488}2")
  expect scanned(source) == "{source}: bad_digit at 1"
  expect scanned("2×3") == "2 = 2"
}

test "every combining mark counts just as an accent does" {
  for code in 0..=0x10FFFF {
    mark = Char.of(u32(code)) else continue
    if not unicode.category(mark).label.starts_with("M") { continue }

    for head in ["1", "0x1", "1.", "1.5", "1e+", "1u8", "1_", "1x"] {
      accented = scanned("{head}\u{301}2")
      expect scanned("{head}{mark}2") == accented.replace("\u{301}", "{mark}")
    }
  }
}
