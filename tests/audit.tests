import numlit { Base, Exponent, FlawedSyntax, Scanner, Separators, Suffix, Syntax }
import ./helpers { flaws, real }

const decimal = Base { radix: 10, fractions: true, exponent: Exponent { markers: "e" } }

test "a prefix can't be a name, or hold a space, a point or a sign" {
  prefix = each("x", "_0", "0 ", "0.", "-0x", "0é")
  expect flaws(Syntax { bases: [Base { radix: 2, prefixes: [prefix] }] }) == "bad_prefix {prefix}"
}

test "a separator is a symbol with no other meaning" {
  characters = each("0", "a", "Z", ".", "+", "-", " ", "\n", "·")
  expect flaws(Syntax { separators: Separators { characters } }) == "bad_separator {characters}"
}

test "an exponent marker is a letter" {
  markers = each("1", "_", "^", "é")
  base = Base { radix: 10, exponent: Exponent { markers } }
  expect flaws(Syntax { bases: [base] }) == "bad_marker {markers}"
}

test "a suffix is a word" {
  text = each("", "8u", "u 8", "u.", "%")
  expect flaws(Syntax { suffixes: [real(text)] }) == "bad_suffix {text}"
}

test "a suffix has to be usable" {
  expect flaws(Syntax { suffixes: [Suffix { ..real("f"), radixes: [16] }] }) == "unusable_suffix f"
  expect flaws(Syntax { suffixes: [Suffix { ..real("f"), only_on_reals: true }] })
    == "unusable_suffix f"

  whole = Suffix { text: "n", number_type: :whole, only_on_reals: true }
  expect flaws(Syntax { bases: [decimal], suffixes: [whole] }) == "unusable_suffix n"
}

test "a base has to be usable" {
  expect flaws(Syntax { bases: [Base { radix: 2, prefixes: [] }] }) == "unusable_base 2"

  base = Base { ..decimal, exponent: Exponent { markers: "", is_binary: true, is_required: true } }
  expect flaws(Syntax { bases: [base] }) == "missing_marker 10, bad_binary_exponent 10"
}

test "a flawed declaration gives no scanner, and says why" {
  syntax = Syntax { separators: Separators { characters: "." }, suffixes: [real("%")] }
  expect Scanner.new(syntax) fails FlawedSyntax { .. }
  _ = Scanner.new(syntax) catch e {
    expect "{e}"
      == "the separator `.` must be an ASCII symbol other than . + or -; "
        + "the suffix `%` must be a word that doesn't start with 0 to 9"
  }
}
