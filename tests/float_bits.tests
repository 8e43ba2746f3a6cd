import numlit { Base, Exponent, FloatFormat, Separators, Suffix, Syntax }
import ./helpers { bits_of, hexadecimal_float, literal_of }

const syntax = Syntax {
  bases: [
    Base { radix: 10, fractions: true, exponent: Exponent { markers: "e" } },
    Base { radix: 3, prefixes: ["0t"], fractions: true },
    hexadecimal_float,
  ],
  separators: Separators { characters: "_" },
  leading_zeros: :octal,
  suffixes: [Suffix { text: "f32", number_type: :float(32), radixes: [10] }],
}

fn bits(source: Str, format: FloatFormat) -> Text { bits_of(literal_of(syntax, source), format) }

test bits {
  "1.00000005960464477539062500001f32", :size(32) => "3F800001 up"
  "1.000000059604644775390625f32", :size(32)      => "3F800000 down"
  "16_777_219f32", :size(32)                      => "4B800002 up"
  "0.1", :size(16)                                => "2E66 down"
  "0.1", :custom(8, 7)                            => "3DCD up"
  "0.1", :size(32)                                => "3DCCCCCD up"
  "-0.1", :size(32)                               => "BDCCCCCD up"
  "0.1", :size(64)                                => "3FB999999999999A up"
  "0.1", :size(80)                                => "3FFBCCCCCCCCCCCCCCCD up"
  "0.1", :size(128)                               => "3FFB999999999999999999999999999A up"
  "0x1.8p3", :size(32)                            => "41400000 exact"
  "017", :size(32)                                => "41700000 exact"
  "0t0.1", :size(32)                              => "3EAAAAAB up"
  "-0.0", :size(32)                               => "80000000 exact"
  "65519.99", :size(16)                           => "7BFF down"
  "65520", :size(16)                              => "none"
  "3.4028235e38f32", :size(32)                    => "7F7FFFFF down"
  "1e39", :size(32)                               => "none"
  "-7e-46f32", :size(32)                          => "80000000 down"
  "8e-46f32", :size(32)                           => "1 up"
  "3.4", :custom(2, 1)                            => "5 down"
  "3.5", :custom(2, 1)                            => "none"
  "1", :custom(15, 63)                            => "1FFF8000000000000000 exact"
}

fn x87_bits(source: Str) -> Text { bits(source, :size(80)) }

// The leading bit is set in every normal value, even one that a carry reached.
test x87_bits {
  "-1"                          => "BFFF8000000000000000 exact"
  "0x1.ffffffffffffffffp0"      => "40008000000000000000 up"
  "0x1p-16445"                  => "1 exact"
  "0x0.fffffffffffffffep-16382" => "7FFFFFFFFFFFFFFF exact"
  "0x0.ffffffffffffffffp-16382" => "18000000000000000 up"
  "0x1.fffffffffffffffep16383"  => "7FFEFFFFFFFFFFFFFFFF exact"
  "0x1.ffffffffffffffffp16383"  => "none"
}

test "a huge exponent isn't worked out" {
  format = each(FloatFormat.size(16), :size(80), :size(128), :custom(2, 1))
  exponent =
    each("999999999999", "9223372036854775807", "9223372036854775808", "99999999999999999999")
  expect bits("1e{exponent}", format) == "none"
  expect bits("1e-{exponent}", format) == "0 down"
  expect bits("0e{exponent}", format) == "0 exact"
  expect bits("0e-{exponent}", format) == "0 exact"
}

test "32 and 64 bits are the standard library's" (whole: u32, fraction: u64, exponent: i16) {
  narrow = "{whole}.{fraction}e{exponent % 60}"
  expect literal_of(syntax, narrow).float_bits(:size(32))?.pattern.to_u64()
    == narrow.to_f32().map(float => u64(float.bits()))

  wide = "-{whole}.{fraction}e{exponent % 400}"
  expect literal_of(syntax, wide).float_bits(:size(64))?.pattern.to_u64() == wide.to_float()?.bits()
}
