import numlit { Base, Exponent, FloatType, NumberType, Problem, Strictness, Suffix, Syntax }
import ./helpers { literal_of, outcome, sample }

const syntax = Syntax {
  bases: [Base { radix: 10, fractions: true, exponent: Exponent { markers: "e" } }],
  suffixes: [
    Suffix { text: "f16", number_type: :float(16) },
    Suffix { text: "f32", number_type: :float(32) },
    Suffix { text: "f128", number_type: :float(128) },
  ],
}

fn scanned(source: Str) -> helpers.Outcome { outcome(syntax, source) }

test scanned {
  "65519.99f16"        => :typed(:float(16))
  "65520f16"           => :refused(:out_of_range)
  "-65520f16"          => :refused(:out_of_range)
  "3.4028235e38f32"    => :typed(:float(32))
  "3.4028236e38f32"    => :refused(:out_of_range)
  "1e999999999999f128" => :refused(:out_of_range)
  "-7e-46f32"          => :typed(:float(32))
  "1e39f32x"           => :refused(:unknown_suffix)
}

// Scans the number as a 32-bit float, and checks that `fits` agrees.
fn refusal(strictness: Strictness, number: Str) -> Problem? {
  number_type = NumberType.float_of(FloatType { format: :size(32), strictness })
  found =
    outcome(Syntax { ..syntax, suffixes: [Suffix { text: "f32", number_type }] }, "{number}f32")
  expect literal_of(syntax, number).fits(number_type) == (found == :typed(number_type))
  if found is :refused(problem) { problem } else { none }
}

test refusal {
  :lenient, "7e-46"                => none
  :nonvanishing, "7e-46"           => :too_small
  :nonvanishing, "-7e-46"          => :too_small
  :nonvanishing, "1e-999999999999" => :too_small
  :nonvanishing, "8e-46"           => none
  :nonvanishing, "0e999999999999"  => none
  :nonvanishing, "1e39"            => :out_of_range
  :exact, "0.5"                    => none
  :exact, "16777216"               => none
  :exact, "-0e-999999999999"       => none
  :exact, "0.1"                    => :inexact
  :exact, "16777217"               => :inexact
  :exact, "8e-46"                  => :inexact
  :exact, "7e-46"                  => :too_small
  :exact, "1e39"                   => :out_of_range
}

test "a float keeps its exact digits and scale" {
  literal = literal_of(syntax, "1.00000005960464477539062500001f32")
  expect literal.digits == "100000005960464477539062500001" and literal.scale.to_int() == -29
}

test "an unsized literal fits only the floats that are large enough" {
  literal = literal_of(syntax, "1e39")
  expect literal.fits(:float(64)) and not literal.fits(:float(32))
}

test "a float is lenient by default, however it's declared" {
  lenient = FloatType { format: :size(80), strictness: :lenient }
  expect NumberType.float(80).float_type() == lenient
  expect NumberType.float_of(FloatType { format: :size(80) }).float_type() == lenient
  expect each(NumberType.real, :signed(32)).float_type() is none
}

test "a literal has its float type as that was declared" {
  number_type = NumberType.float_of(FloatType { format: :size(32) })
  declared = Syntax { ..sample, suffixes: [Suffix { text: "g", number_type }] }
  expect outcome(declared, "1.5g") == :typed(number_type)
  expect outcome(declared, "1.5g") != :typed(:float(32))
  expect outcome(declared, "1e39g") == :refused(:out_of_range)
}

test "no other size or format can be written" {
  bits = each(-1..=256)
  expect (numlit.FloatSize.of(bits) is not none) == [16, 32, 64, 80, 128].has(bits)
  expect (numlit.ExponentBits.of(bits) is not none) == (2 <= bits <= 15)
  expect (numlit.FractionBits.of(bits) is not none) == (1 <= bits <= 112)
}
