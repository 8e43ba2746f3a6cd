import big
import numlit { Base, NumberType, ScanError, Suffix, Syntax }
import ./helpers { literal_of }

const syntax = Syntax {
  bases: [Base { radix: 10, fractions: true }, Base { radix: 16, prefixes: ["0x"] }],
  suffixes: [
    Suffix { text: "i8", number_type: :signed(8) },
    Suffix { text: "u8", number_type: :unsigned(8) },
    Suffix { text: "i64", number_type: :signed(64) },
    Suffix { text: "u128", number_type: :unsigned(128) },
    Suffix { text: "r", number_type: :real },
  ],
}

fn value(source: Str) -> Text {
  literal = literal_of(syntax, source) catch ScanError(e) { return e.problem.name }
  literal.to_integer()?.decimal() else "not whole"
}

test value {
  "127i8"                                    => "127"
  "128i8"                                    => "out_of_range"
  "-128i8"                                   => "-128"
  "-0x80i8"                                  => "-128"
  "-129i8"                                   => "out_of_range"
  "0xFFi8"                                   => "out_of_range"
  "255u8"                                    => "255"
  "0000000000255u8"                          => "255"
  "256u8"                                    => "out_of_range"
  "-0u8"                                     => "0"
  "-0i8"                                     => "0"
  "-1u8"                                     => "out_of_range"
  "-9223372036854775808i64"                  => "-9223372036854775808"
  "9223372036854775808i64"                   => "out_of_range"
  "0xffffffffffffffffffffffffffffffffu128"   => "340282366920938463463374607431768211455"
  "340282366920938463463374607431768211456u128" => "out_of_range"
  "-340282366920938463463374607431768211456" => "-340282366920938463463374607431768211456"
  "1.0"                                      => "not whole"
  "1r"                                       => "not whole"
}

test "each size takes both ends of its range, and nothing beyond them" {
  bits = each(1, 2, 7, 8, 32, 63, 64, 65, 128, 300)
  radix = each(2, 3, 10, 16, 36)
  is_signed = each(false, true)
  number_type: NumberType = if is_signed { :signed(bits) } else { :unsigned(bits) }
  sized = Syntax {
    bases: [Base { radix, prefixes: ["#"] }],
    suffixes: [Suffix { text: "_t", number_type }],
  }

  past_highest = big.Integer.from_int(2).pow(bits - Int(is_signed))
  lowest = if is_signed { past_highest.neg() } else { big.Integer.from_int(0) }
  for number in [lowest, past_highest.sub_int(1)] {
    expect literal_of(sized, "{spelled(number, radix)}_t").to_integer() == number
    expect literal_of(sized, spelled(number, radix)).fits(number_type)
  }

  for number in [lowest.sub_int(1), past_highest] {
    expect literal_of(sized, "{spelled(number, radix)}_t") fails ScanError {
      problem: :out_of_range,
      ..,
    }

    expect not literal_of(sized, spelled(number, radix)).fits(number_type)
  }
}

fn spelled(number: big.Integer, radix: Int) -> Text {
  "{if number.negative { "-" } else { "" }}#{number.magnitude.to_radix(radix)}"
}

test "a real literal fits only the real types" {
  literal = literal_of(syntax, "1.0")
  expect not literal.fits(each(NumberType.whole, :signed(8), :unsigned(8)))
  expect literal.fits(:real) and literal.fits(:float(32))
  expect literal_of(syntax, "1").fits(:float(32))
}

test "a type's size costs no memory" {
  expect literal_of(syntax, "-1").fits(:signed(Int.max_value()))
}

test "a negative zero keeps its sign" { expect literal_of(syntax, "-0.0").is_negative }
