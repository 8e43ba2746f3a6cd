# numlit
Scans the number literals of your language, such as `0xFF`, `1_000`, `6.02e23`, `0x1.8p3` and
`255u8`. You declare the prefixes, separators, exponents and suffixes that it allows. The scanner
decides where each literal ends and gives its exact digits, scale and type, and an audit finds rules
that collide. Any literal can be converted to the bits of any float format.

Add it to a Stet program with `stet add PATH/TO/THIS/FOLDER local/numlit`.

```stet
import local/numlit { Base, Exponent, Scanner, Separators, Suffix, Syntax }

fn main() {
  scanner = Scanner.new(Syntax {
    bases: [
      Base { radix: 10, fractions: true, exponent: Exponent { markers: "eE" } },
      Base { radix: 16, prefixes: ["0x"] },
      Base { radix: 2, prefixes: ["0b"] },
    ],
    separators: Separators { characters: "_" },
    suffixes: [Suffix { text: "i8", number_type: :signed(8) }],
  })

  if scanner.scan("n = 6.02e23;", 4) is some(real) {
    Console.print("{real.digits} {real.scale} {real.end}")  // 602 21 11
  }

  // The scanner never reads a sign. Tell it when your parser has found one.
  if scanner.scan("-128i8", 1, negated: true)?.to_integer() is some(value) {
    Console.print("{value}")  // -128
  }

  _ = scanner.scan("0b102 + 1", 0) catch error {
    Console.print("{error.problem.name} in {error.start}..{error.end}")  // bad_digit in 0..5
  }
}
```

[demo/main.stet](demo/main.stet) is a small lexer to start from. Build it with
`stet build demo/main.stet -o tmp/demo`, and run `tmp/demo`.

## Machine types
A suffix may list several types, and so may the literals that have no suffix. A literal gets the
first that it fits, counting its sign. If it fits none, the error is the last type's.

```stet
import local/numlit { Base, Exponent, FloatType, Scanner, Suffix, Syntax, Unsuffixed }

fn main() {
  exact_half = FloatType { format: :size(16), strictness: :exact }
  scanner = Scanner.new(Syntax {
    bases: [Base { radix: 10, fractions: true, exponent: Exponent { markers: "e" } }],
    suffixes: [
      Suffix { text: "u", number_types: [:unsigned(32), :unsigned(64)] },
      Suffix { text: "h", number_type: :float_of(exact_half) },
    ],
    unsuffixed: [Unsuffixed { kind: :real, number_types: [:float(32), :float(64)] }],
  })

  for source in ["4294967296u", "0.1", "1e39", "0.1h"] {
    found = scanner.scan(source, 0) catch error {
      Console.print(error.problem.name)  // inexact, for 0.1h
      continue
    }

    literal = found else continue
    Console.print("{literal.number_type}")  // unsigned(64), float(32) and float(64)
    float = literal.number_type.float_type() else continue
    if literal.float_bits(float.format) is some(bits) {
      Console.print("{bits.pattern.to_radix(16)} {bits.rounding}")  // 3dcccccd up, for 0.1
    }
  }
}
```

A format is `:size(16)`, 32, 64 or 128 for IEEE 754's, `:size(80)` for x87's, or
`:custom(exponent_bits, fraction_bits)` with 2 to 15 and 1 to 112. No other can be written, so check
numbers from outside with `FloatSize.of`, `ExponentBits.of` and `FractionBits.of`. The type
`:float(32)` is a lenient float of that size, and `:float_of` takes any format and strictness.

| A literal that | `lenient`, the default | `nonvanishing` | `exact` |
|-|-|-|-|
| would round to infinity | `out_of_range` | `out_of_range` | `out_of_range` |
| isn't zero, but rounds to zero | fits | `too_small` | `too_small` |
| needs any other rounding | fits | fits | `inexact` |

## Calls
Offsets count bytes. Call the scanner where a token starts, since it never looks before `at`.

| Call | What it does |
|-|-|
| `audit(syntax)` | Lists a declaration's mistakes, or else its collisions, such as a suffix `f32` that's also the digits of `0x1f32`. |
| `Scanner.new(syntax)` | Makes a scanner, or fails with what the audit found. |
| `scanner.scan(source, at, negated)` | Returns the `Literal` at that offset, or none. A `ScanError` has the whole literal's span, the place to point to and the problem. |
| `scanner.find_end(source, at)` | Returns just where it ends, even if it's wrong. If only your parser can tell `-128i8` from `x-128i8`, have the lexer call this and the parser call `scan`. |
| `literal.fits(number_type)` | Says whether a type can take it, for a literal whose type you infer. |
| `literal.to_integer()` | Returns a whole literal's value, as a `big.Integer`. |
| `literal.significand()` | Returns its digits as a `big.Nat`. |
| `literal.float_bits(format)` | Returns the bit pattern of the nearest value, and whether the magnitude was kept `exact` or rounded `up` or `down`. It's none if that would be infinite. |
| `literal.nearest_f64()` | Returns the nearest `F64`, or none if it's too large. |
| `number_type.float_type()` | Returns a sized float's format and strictness, or none for any other type. |

A literal's magnitude is `digits`, read in `radix`, times `scale_base` to the power `scale`, and its sign
is `is_negative`. So `1.50` is 150 × 10⁻², and `0x1.8p3` is 0x18 × 2⁻¹. It also has its `number_type`
and `suffix`. Neither the digits nor the exponent has a limit.

## What you can declare
[syntax.stet](syntax.stet) describes each field.

| Field | Choices |
|-|-|
| `bases` | A radix from 2 to 36, its prefixes (`0x`, `$`, `36r` or none), whether it has fractions, and its exponent, which may be binary or required |
| `separators` | Their characters, and whether `0x_FF`, `1__0`, `255_u8` and `1_` are allowed. With `before_exponent_digits`, so are `1e_5` and `6.02e+_23` |
| `points` | Whether `.5` and `1.` are allowed, and whether literals have members |
| `leading_zeros` | Whether `017` is decimal, octal or an error |
| `suffixes` | Each one's type (`whole`, `signed(bits)`, `unsigned(bits)`, `real`, `float(size)` or `float_of(float_type)`) or list of types, and the literals that it may follow |
| `unsuffixed` | Lists of types for the whole or the real literals with no suffix, in all radixes or some. An octal `017` has radix 8. A literal that no list covers is `whole` or `real` |

## Where a literal ends
| Source | Literal | Why |
|-|-|-|
| `1..5` | `1` | Two points are a range. |
| `1.max`, `1.e5`, `0x1.abs` | `1`, `1`, `0x1` | A name after a point is a member. With `members: false`, it's more of the literal if any base has fractions, so `1.5.x` is one error. |
| `0x1.ap3` | `0x1.ap3` | Digits with an exponent are a fraction, even if they start with a letter. So is `0xFF.cap-1`, and `0x10.dp2px` is a bad one. |
| `0x1.ap_3`, `0x1.ap_x` | `0x1.ap_3`, `0x1` | That's with `before_exponent_digits`, where a digit after the separator shows an exponent. Without it, both have a member. |
| `1e+5`, `0x1e+5` | `1e+5`, `0x1e` | A sign is only taken after an exponent marker. |
| `0b102`, `12ab`, `1.2.3`, `1e_+5`, `1.５` | All of it, as one error | Whatever is attached belongs to it. |

## What's proved
These rules hold for every scanner that `Scanner.new` makes, in any call that doesn't panic.
[grammar.stet](grammar.stet) defines a correctly spelled literal, and [numbers.stet](numbers.stet)
defines which types take a number and which float is nearest. The claims are on the calls themselves,
and in [laws.stet](laws.stet).
- **Scanning never rounds.** What `scan` accepts is spelled correctly by your declaration, and its
  digits, radix, scale and suffix are exactly those written in the source, whatever its type. Its
  suffix is one that's declared for its radix.
- **A correctly spelled literal gets the first type in its list that it fits.** It's refused only if
  it fits none, and then with the last type's problem. A whole type takes its range, including the
  most negative number, and a float takes what the table above says. `fits` follows the same rule,
  and `to_integer` and `significand` are exact.
- **A literal's bits are those of the format's nearest value, with ties to even.** They have its sign,
  are never an infinity or a NaN, and come with the right direction of rounding. A literal has no
  bits exactly when it would round to infinity, so one that fits a float always has them.
- **Separators never change a value.** Take them all out of an accepted literal, and `scan` accepts
  the text that's left, with the same digits, radix, scale and type.
- **With `before_exponent_digits`, an exponent's digits may start with a separator.** Take the text
  of an accepted literal that has none there, and put any declared separator before its exponent's
  first digit. `scan` accepts all of the new text, with the same digits, radix, scale and type. With
  the choice off, no accepted exponent starts with one.
- **A bad digit gives one error.** A literal runs from `at` to where `find_end` says. If that text is
  misspelled, one error covers it all, and blames the spelling and not the size. It's never empty,
  and never stops just before an ASCII letter, digit or underscore, or any combining mark, so `0b102`
  can't be split. If any base has fractions, nor can `0b1.1`, and if literals have no members either,
  it never stops just before a point and a name. It never takes an ASCII space or line break. But a
  typo can end a literal early, with no error: if literals have members, `0x1.aGp3` is `0x1` and a
  member.
- **A range is never swallowed,** even by an error, so `1..5` ends after the `1`. Your lexer has to
  take both points next, as the demo does. If `.5` is allowed, a call at the second point finds that
  literal.
- **Nor is a member, unless it starts like a fraction with an exponent.** So `1.max` and `0xFF.abs`
  end before the point if literals have members, but `0xFF.cap-1` is a float. That exception needs a
  base above 10 that has fractions, and the audit doesn't warn of it.
- **A correct literal ends just where it should,** if what follows is a range, a member or the end of
  the source. The same goes for any character but a point, a separator or one that a name can hold.
  This leaves out a literal that runs into a longer prefix, as `8` does in `8#`.
- **No text is a literal in two ways,** if its declaration passes the audit. Nor can a literal have
  two lists of types, an empty one or one with a type of the wrong kind.
- **`scan` and `find_end` always finish, and `find_end` never panics,** as long as `at` is at most the
  source's size. No index or sum in the package goes out of range.

## What's only tested
- That the other calls never panic. They check three of the package's own assumptions at run time,
  each with a `panic` that names it.
- That the audit passes a sound declaration, and that its examples show collisions. A separate model
  of the grammar confirms that two rules compete in each collision that's reported for a generated
  declaration. The mistakes that it reports, such as a bad prefix, are tested by examples.
- How far an error reaches beyond what's proved above, such as past the separator and the sign in
  `1z'000e+3`. A test damages each digit of generated literals, one at a time, and another puts
  separators before their exponents' signs.
- Where a literal ends in the cases that aren't proved above, such as `1'000'`, and whether text
  that isn't a correct literal gives an error or none, as `$1G` and `$G1` do.
- Which problem a misspelled literal has, and where in it the error points.
- Which characters outside ASCII are digits or belong to a name, apart from combining marks. The
  proofs take that from the code.
- That the grammar is the one you'd expect. The scanner is compared with examples, and with that
  model on generated declarations. These have every radix, several prefixes and separators, every
  kind of suffix, negated literals, offsets and characters outside ASCII.
- How many exponent and fraction bits each size has, which the proofs take from the code. The bits
  are compared with known patterns, with the standard library's, and with a model that searches each
  format's values.
- `nearest_f64` is tested at the ends of its range, and against the standard library.
- Speed. test/large.stet scans a million literals, and literals of a million digits, which it also
  converts to each size of float.
