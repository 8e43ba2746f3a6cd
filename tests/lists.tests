import numlit {
  Base, Exponent, Flaw, FlawKind, FloatType, NumberType, Separators, Suffix, Syntax, Unsuffixed,
}
import ./helpers { Outcome, flaws, literal_of, outcome, sample }

const exact_32 = NumberType.float_of(FloatType { format: :size(32), strictness: :exact })
const exact_64 = NumberType.float_of(FloatType { format: :size(64), strictness: :exact })

const syntax = Syntax {
  bases: [
    Base { radix: 10, fractions: true, exponent: Exponent { markers: "e" } },
    Base { radix: 16, prefixes: ["0x"] },
  ],
  separators: Separators { characters: "_" },
  leading_zeros: :octal,
  suffixes: [
    Suffix { text: "u", number_types: [:unsigned(32), :unsigned(64)] },
    Suffix { text: "r", number_types: [exact_32, exact_64] },
    Suffix { text: "n", number_types: [:signed(8), :whole] },
    Suffix { text: "h", number_types: [exact_64, :float(16)] },
  ],
  unsuffixed: [
    Unsuffixed { kind: :whole, number_types: [:signed(32), :signed(64)], radixes: [10] },
    Unsuffixed {
      kind: :whole,
      number_types: [:signed(32), :unsigned(32), :signed(64)],
      radixes: [8, 16],
    },
    Unsuffixed { kind: :real, number_types: [:float(64)] },
  ],
}

fn scanned(source: Str) -> Outcome { outcome(syntax, source) }

test scanned {
  "4294967295u"             => :typed(:unsigned(32))
  "4_294_967_296u"          => :typed(:unsigned(64))
  "037777777777u"           => :typed(:unsigned(32))
  "18446744073709551616u"   => :refused(:out_of_range)
  "-1u"                     => :refused(:out_of_range)
  "1.0u"                    => :refused(:not_whole)
  "0.5r"                    => :typed(exact_32)
  "16777217r"               => :typed(exact_64)
  "1e39r"                   => :refused(:inexact)
  "1e39h"                   => :refused(:out_of_range)
  "-128n"                   => :typed(:signed(8))
  "128n"                    => :typed(:whole)
  "2147483648"              => :typed(:signed(64))
  "-2147483648"             => :typed(:signed(32))
  "0x80000000"              => :typed(:unsigned(32))
  "020000000000"            => :typed(:unsigned(32))
  "9223372036854775808"     => :refused(:out_of_range)
  "07777777777777777777778" => :refused(:bad_digit)
  "1.5"                     => :typed(:float(64))
  "1e999"                   => :refused(:out_of_range)
  "1e999z"                  => :refused(:bad_digit)
}

test "a list of one type is just like that type" {
  listed = Syntax { ..sample, suffixes: [Suffix { text: "u8", number_types: [:unsigned(8)] }] }
  expect outcome(listed, "255u8") == :typed(:unsigned(8))
  expect outcome(listed, "256u8") == :refused(:out_of_range)
}

test "a list gives a type, but no suffix" { expect literal_of(syntax, "1.5").suffix == "" }

test "a literal that no list covers stays unsized" {
  octals = Syntax {
    ..syntax,
    unsuffixed: [
      Unsuffixed { kind: :whole, number_types: [:signed(8)], radixes: [8] },
      Unsuffixed { kind: :real, number_types: [:float(16)], radixes: [8] },
    ],
  }

  expect outcome(octals, "017") == :typed(:signed(8))
  expect outcome(octals, each("0", "17", "0xFFF")) == :typed(:whole)
  expect outcome(octals, "017e999") == :typed(:real)
}

fn suffix_flaws(suffix: Suffix) -> Text { flaws(Syntax { ..syntax, suffixes: [suffix] }) }

test "a suffix needs one type, or a list of one kind that suits it" {
  expect suffix_flaws(Suffix { text: "s", number_types: [] }) == "empty_list s"
  expect suffix_flaws(Suffix { text: "s", number_types: [:signed(32), :float(64)] })
    == "mixed_list s"
  expect suffix_flaws(Suffix { text: "s", number_type: :whole, number_types: [:signed(32)] })
    == "type_and_list s"
  expect suffix_flaws(Suffix { text: "s", number_types: [:signed(32)], only_on_reals: true })
    == "unusable_suffix s"
}

fn list_flaws(unsuffixed: [Unsuffixed]) -> Text { flaws(Syntax { ..syntax, unsuffixed }) }

test "literals with no suffix need a list of their own kind" {
  expect list_flaws([Unsuffixed { kind: :whole, number_types: [], radixes: [8, 16] }])
    == "empty_list whole literals of radix 8 or 16"
  expect list_flaws([Unsuffixed { kind: :whole, number_types: [:signed(32), :float(64)] }])
    == "mixed_list whole literals"
  expect list_flaws([Unsuffixed { kind: :whole, number_types: [:float(64)] }])
    == "wrong_kind_of_list whole literals"
  expect list_flaws([Unsuffixed { kind: :real, number_types: [:whole] }])
    == "wrong_kind_of_list real literals"
}

test "two lists collide only if a literal could get either" {
  octals = Unsuffixed { kind: :whole, number_types: [:whole], radixes: [8] }
  expect list_flaws(syntax.unsuffixed + [octals]) == "repeated_list whole literals of radix 8"
  expect flaws(Syntax { unsuffixed: [octals, octals] }) == ""

  // A leading zero doesn't make a real octal.
  reals = Unsuffixed { kind: :real, number_types: [:real] }
  expect list_flaws([reals, Unsuffixed { ..reals, radixes: [8, 16] }]) == ""
  expect list_flaws([reals, reals]) == "repeated_list real literals of radix 10"
}

test "a list that no literal could get passes the audit" {
  ternary = Unsuffixed { kind: :whole, number_types: [:signed(32)], radixes: [3] }
  expect list_flaws(syntax.unsuffixed + [ternary]) == ""
  expect list_flaws([ternary]) == ""
  expect list_flaws([ternary, ternary]) == ""
}

fn message(kind: FlawKind) -> Text { "{Flaw { kind, subject: "s" }}" }

test message {
  :empty_list         => "the list of types for `s` is empty"
  :mixed_list         => "the list of types for `s` has both whole and real types"
  :wrong_kind_of_list => "the list of types for `s` has types of the other kind"
  :repeated_list      => "the list of types for `s` is declared twice"
  :type_and_list      => "the suffix `s` has both a type and a list of types"
  :unusable_suffix    => "the suffix `s` can't follow any literal"
}
