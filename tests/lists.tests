import numlit { Base, Exponent, FloatType, NumberType, Separators, Suffix, Syntax, audit }
import ./helpers { Outcome, outcome }

const exact_32 = NumberType.float_of(FloatType { format: :size(32), strictness: :exact })
const exact_64 = NumberType.float_of(FloatType { format: :size(64), strictness: :exact })

const syntax = Syntax {
  bases: [
    Base { radix: 10, fractions: true, exponent: Exponent { markers: "e" } },
    Base { radix: 16, prefixes: ["0x"] },
  ],
  separators: Separators { characters: "_" },
  leading_zeros: :octal,
  suffixes: [
    Suffix { text: "u", number_types: [:unsigned(32), :unsigned(64)] },
    Suffix { text: "r", number_types: [exact_32, exact_64] },
    Suffix { text: "n", number_types: [:signed(8), :whole] },
    Suffix { text: "h", number_types: [exact_64, :float(16)] },
  ],
}

fn scanned(source: Str) -> Outcome { outcome(syntax, source) }

test scanned {
  "4294967295u"           => :typed(:unsigned(32))
  "4_294_967_296u"        => :typed(:unsigned(64))
  "037777777777u"         => :typed(:unsigned(32))
  "18446744073709551616u" => :refused(:out_of_range)
  "-1u"                   => :refused(:out_of_range)
  "1.0u"                  => :refused(:not_whole)
  "0.5r"                  => :typed(exact_32)
  "16777217r"             => :typed(exact_64)
  "1e39r"                 => :refused(:inexact)
  "1e39h"                 => :refused(:out_of_range)
  "-128n"                 => :typed(:signed(8))
  "128n"                  => :typed(:whole)
}

fn flaws(declared: Syntax) -> Text { audit(declared).map(flaw => "{flaw}").join("; ") }

fn suffix_flaws(suffix: Suffix) -> Text { flaws(Syntax { ..syntax, suffixes: [suffix] }) }

test "a suffix needs one type, or a list of one kind that suits it" {
  expect suffix_flaws(Suffix { text: "s", number_types: [] })
    == "the list of types for `s` is empty"
  expect suffix_flaws(Suffix { text: "s", number_types: [:signed(32), :float(64)] })
    == "the list of types for `s` has both whole and real types"
  expect suffix_flaws(Suffix { text: "s", number_type: :whole, number_types: [:signed(32)] })
    == "the suffix `s` has both a type and a list of types"
  expect suffix_flaws(Suffix { text: "s", number_types: [:signed(32)], only_on_reals: true })
    == "the suffix `s` can't follow any literal"
}
