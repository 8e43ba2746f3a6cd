import numlit { Base, ScanError, Scanner, Syntax }
import unicode
import ./helpers { describe, sample }

const syntax = Syntax {
  bases: [
    Base { radix: 10 },
    Base { radix: 16, prefixes: ["0x", "0X", "$"] },
    Base { radix: 2, prefixes: ["0b", "%"] },
    Base { radix: 36, prefixes: ["36r"] },
  ],
}

fn scanned(source: Str) -> Text { describe(syntax, source) }

test scanned {
  "0"        => "0 = 0"
  "42+1"     => "42 = 42"
  "0xFf)"    => "0xFf = 16#Ff"
  "0X0b1"    => "0X0b1 = 16#0b1"
  "0b101"    => "0b101 = 2#101"
  "36rZz"    => "36rZz = 36#Zz"
  "36"       => "36 = 36"
  "$c0"      => "$c0 = 16#c0"
  "2×3"      => "2 = 2"
  ""         => "no literal"
  "x1"       => "no literal"
  "-1"       => "no literal"
  "$"        => "no literal"
  "$name"    => "no literal"
  "0x"       => "0x: missing_digits at 2"
  "0b102+1"  => "0b102: bad_digit at 4"
  "0B1"      => "0B1: bad_digit at 1"
  "0xG"      => "0xG: bad_digit at 2"
  "%2"       => "%2: bad_digit at 1"
  "12ab_3 4" => "12ab_3: bad_digit at 2"
  "1é2 "     => "1é2: bad_digit at 1"
  "1٢3"      => "1٢3: bad_digit at 1"
  "1‿2"      => "1‿2: bad_digit at 1"
}

test "a letter, a digit or a mark of any script is attached, and other characters aren't" {
  for attached in ["ж", "字", "𝐀", "٢", "Ⅷ", "\u{301}", "\u{93e}"] {
    expect scanned("1{attached}2") == "1{attached}2: bad_digit at 1"
  }

  for other in ["×", "°", "€", "…", "\u{a0}", "🙂"] { expect scanned("1{other}2") == "1 = 1" }
}

test "an enclosing mark is a bad digit" {
  source = each("1\u{20e3}2", "1\u{fe0f}\u{20e3}2", "1\u{488}2")
  expect describe(sample, source) == "{source}: bad_digit at 1"
  expect describe(sample, "2×3") == "2 = 2"
}

test "every combining mark counts just as an accent does" {
  for code in 0..=0x10FFFF {
    mark = Char.of(u32(code)) else continue
    if not unicode.category(mark).label.starts_with("M") { continue }

    for head in ["1", "0x1", "1.", "1.5", "1e+", "1u8", "1_", "1x"] {
      accented = describe(sample, "{head}\u{301}2")
      expect describe(sample, "{head}{mark}2") == accented.replace("\u{301}", "{mark}")
    }
  }
}

test "offsets count bytes from the start of the source" {
  scanner = Scanner.new(syntax)
  literal = scanner.scan("é = 0x1F;", 5) else panic("there's a literal")
  expect literal.start == 5 and literal.end == 9
  expect scanner.scan("é = 0b12;", 5) fails ScanError {
    start: 5,
    end: 9,
    at: 8,
    problem: :bad_digit,
  }

  expect scanner.scan("é", each(0, 1, 2)) is none
}

test "an error can be shown" {
  error = ScanError { start: 5, end: 9, at: 8, problem: :bad_digit }
  expect "{error}" == "bad number literal at byte 8: this isn't a digit of the number's base"
}
