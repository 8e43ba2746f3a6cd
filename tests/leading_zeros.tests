import numlit { Base, LeadingZeros, Separators, Suffix, Syntax }
import ./helpers { describe, literal_of, sample }

fn scanned(leading_zeros: LeadingZeros, source: Str) -> Text {
  syntax = Syntax {
    bases: [Base { radix: 10, fractions: true }, Base { radix: 10, prefixes: ["0d"] }],
    separators: Separators { characters: "_", trailing: true },
    leading_zeros,
    suffixes: [
      Suffix { text: "u8", number_type: :unsigned(8) },
      Suffix { text: "f", number_type: :float(32) },
    ],
  }

  describe(syntax, source)
}

test scanned {
  :allowed, "017"            => "017 = 017"
  :octal, "017"              => "017 = 8#017"
  :octal, "0_17"             => "0_17 = 8#017"
  :octal, "0377u8"           => "0377u8 = 8#0377 u8"
  :octal, "0400u8"           => "0400u8: out_of_range at 0"
  :octal, "0187"             => "0187: bad_digit at 2"
  :octal, "018.5"            => "018.5 = 0185 * 10^-1"
  :octal, "018f"             => "018f = 018 f"
  :refused, "00"             => "00: leading_zero at 0"
  :refused, "0_1.5"          => "0_1.5: leading_zero at 0"
  :refused_if_whole, "017"   => "017: leading_zero at 0"
  :refused_if_whole, "0_00"  => "0_00 = 000"
  :refused_if_whole, "017.5" => "017.5 = 0175 * 10^-1"
}

test "a lone zero, and zeros after a prefix or a point, are always allowed" {
  rule = each(LeadingZeros.all)
  expect scanned(rule, "0") == "0 = 0"
  expect scanned(rule, "0_") == "0_ = 0"
  expect scanned(rule, "0.05") == "0.05 = 005 * 10^-2"
  expect scanned(rule, "0d019") == "0d019 = 019"
}

// As in Java, a long that isn't decimal may use all 64 bits.
fn with_radixes(source: Str) -> Text {
  syntax = Syntax {
    bases: [Base { radix: 10, fractions: true }, Base { radix: 16, prefixes: ["0x"] }],
    leading_zeros: :octal,
    suffixes: [
      Suffix { text: "L", number_type: :signed(64), radixes: [10] },
      Suffix { text: "L", number_type: :unsigned(64), radixes: [8, 16] },
      Suffix { text: "n", number_type: :whole, radixes: [10] },
      Suffix { text: "u", number_type: :whole, radixes: [8, 16] },
      Suffix { text: "f", number_type: :float(32), radixes: [10] },
    ],
  }

  describe(syntax, source)
}

test with_radixes {
  "01777777777777777777777L" => "01777777777777777777777L = 8#01777777777777777777777 L"
  "9223372036854775808L"     => "9223372036854775808L: out_of_range at 0"
  "017u"                     => "017u = 8#017 u"
  "018u"                     => "018u: bad_digit at 2"
  "17u"                      => "17u: unknown_suffix at 2"
  "017n"                     => "017n: unknown_suffix at 3"
  "17n"                      => "17n = 17 n"
  "0n"                       => "0n = 0 n"
  "018f"                     => "018f = 018 f"
}

test "a suffix may be just for the numbers that a leading zero makes octal" {
  suffix = Suffix { text: "u", number_type: :whole, radixes: [8] }
  expect describe(Syntax { leading_zeros: :octal, suffixes: [suffix] }, "017u") == "017u = 8#017 u"
}

const octal = Syntax { ..sample, leading_zeros: :octal }

test "a real suffix keeps a number decimal" {
  expect literal_of(octal, "017").nearest_f64() == 15.0
  expect literal_of(octal, "017f32").nearest_f64() == 17.0
  expect literal_of(octal, "017f32").float_bits(:size(32))?.pattern.to_u64() == 0x4188_0000
}

test "a suffix for octals doesn't follow a lone zero, or the zeros after a prefix" {
  syntax = Syntax {
    ..octal,
    bases: octal.bases + [Base { ..octal.bases[0], prefixes: ["0d"] }],
    suffixes: octal.suffixes + [Suffix { text: "n", number_type: :whole, radixes: [8] }],
  }

  expect literal_of(syntax, "017n").to_integer()?.to_int() == 15
  expect describe(syntax, "0n") == "0n: unknown_suffix at 1"
  expect describe(syntax, "0d017n") == "0d017n: bad_digit at 5"
}
