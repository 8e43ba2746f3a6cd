import numlit { Base, Exponent, Points, Separators, Suffix, Syntax, audit }
import ./helpers { flaws, hexadecimal_float, real }

const decimal = Base { radix: 10, fractions: true, exponent: Exponent { markers: "e" } }

const hexadecimal = Base { ..hexadecimal_float, prefixes: ["0x", "0X"] }

const sound = Syntax { bases: [decimal, hexadecimal], separators: Separators { characters: "_" } }

fn with_suffixes(suffixes: List<Suffix>) -> Text { flaws(Syntax { ..sound, suffixes }) }

test with_suffixes {
  []                                        => ""
  [real("u8"), real("pt"), real("i")]       => ""
  [real("f32")]                             => "suffix_is_digit f32 0x1f32"
  [real("D")]                               => "suffix_is_digit D 0x1D"
  [Suffix { ..real("f32"), radixes: [10] }] => ""
  [Suffix { ..real("f"), only_on_reals: true }] => ""
  [Suffix { ..real("em"), radixes: [10] }]  => ""
  [Suffix { ..real("e8"), radixes: [10] }]  => "suffix_is_exponent e8 1e8"
  [Suffix { ..real("e8"), only_on_reals: true }] => "suffix_is_exponent e8 1.0e8"
  [real("p")]                               => "suffix_is_exponent p 0x1p+1"
  [real("_km")]                             => "suffix_has_separator _km"
  [real("u"), real("u")]                    => "repeated_suffix u"
  [real("x")]                               => "prefix_hides_literal 0x 0x"
  [real("xy")]                              => "prefix_hides_literal 0x 0xy"
  [Suffix { ..real("x"), radixes: [16] }]   => ""
}

fn with_prefixes(prefixes: List<Text>) -> Text {
  flaws(Syntax { ..sound, bases: [Base { radix: 8, prefixes }, decimal, hexadecimal] })
}

test with_prefixes {
  ["0o", "8r", "8#", "#", "#b", "0xx"] => ""
  ["0x"]                               => "repeated_prefix 0x"
  [""]                                 => "repeated_prefix "
  ["0"]                                => "prefix_hides_literal 0 0"
  ["0e"]                               => "prefix_hides_literal 0e 0e0"
  ["0xb"]                              => "prefix_hides_literal 0xb 0xb"
  ["#", "#7"]                          => "prefix_hides_literal #7 #70"
  ["0o_"]                              => "prefix_has_separator 0o_"
}

test "a prefix may hide a literal that only its suffix makes valid" {
  syntax = Syntax {
    bases: [Base { radix: 10 }, Base { radix: 16, prefixes: ["09"] }],
    leading_zeros: each(:octal, :refused_if_whole),
  }

  expect flaws(syntax) == ""
  expect flaws(Syntax { ..syntax, suffixes: [real("r")] }) == "prefix_hides_literal 09 09r"
}

test "two suffixes may share a spelling in different bases" {
  in_decimal = Suffix { ..real("f"), radixes: [10] }
  in_hexadecimal = Suffix { ..real("f"), radixes: [16], only_on_reals: true }
  expect with_suffixes([in_decimal, in_hexadecimal]) == ""
}

test "two suffixes with one spelling collide only if a literal could have either" {
  whole = Suffix { text: "L", number_type: :whole }
  on_reals = Suffix { ..real("L"), only_on_reals: true }
  expect with_suffixes([whole, on_reals]) == ""
  expect with_suffixes([each(whole, on_reals), real("L")]) == "repeated_suffix L"

  // These two only meet in a base that has no reals.
  bases: List<Base> = [decimal, Base { radix: 2, prefixes: ["0b"] }]
  expect flaws(Syntax { bases, suffixes: [on_reals, Suffix { ..real("L"), radixes: [2] }] }) == ""
}

test "a suffix for octals is audited on the numbers that a leading zero makes octal" {
  octal = Syntax { ..sound, leading_zeros: :octal }
  suffix = Suffix { text: "u", number_type: :whole, radixes: [8] }
  expect flaws(Syntax { ..octal, suffixes: [Suffix { ..suffix, text: "e8" }] })
    == "suffix_is_exponent e8 01e8"

  // 017u could be the whole number 15, or the real 17.
  decimal_real = Suffix { ..real("u"), radixes: [10] }
  expect flaws(Syntax { ..octal, suffixes: [suffix, decimal_real] }) == "repeated_suffix u"
  expect flaws(Syntax { ..octal, suffixes: [Suffix { ..real("u"), radixes: [8] }] })
    == "unusable_suffix u"
}

test "a marker can't be a digit" {
  base = Base { ..hexadecimal, exponent: Exponent { markers: "pE", is_required: true } }
  expect flaws(Syntax { bases: [base] }) == "marker_is_digit E 0x1E1"
}

test "a hexadecimal fraction with no exponent collides with members" {
  bases: List<Base> = [Base { ..hexadecimal, exponent: Exponent { markers: "p" } }]
  expect flaws(Syntax { bases }) == "fraction_is_member 16 0x1.a"
  expect flaws(Syntax { bases, points: Points { members: false } }) == ""
}

test "a collision is shown with its example" {
  expect "{audit(Syntax { ..sound, suffixes: [real("f32")] })[0]}"
    == "the suffix `f32` starts with a digit of a base that it may follow, as in 0x1f32"
}
