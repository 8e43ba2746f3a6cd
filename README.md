# numlit
This Stet package reads the number literals of a programming language, such as `0xFF`, `1_000`,
`6.02e23`, `0x1.8p3` and `255u8`. It's for people who are writing a lexer or a parser, and would
rather not write that part again.

You declare the prefixes, separators, exponents and suffixes that your language allows. The scanner
then decides where each literal ends, and gives you its exact digits, scale and type. An audit tells
you if two rules of your declaration collide, and any literal can be converted to the bits of any
float format.

## Getting started
Add the package to your program with `stet add PATH/TO/THIS/FOLDER local/numlit`. Describe your
numbers in a `Syntax`, and make a `Scanner` from it once. Then call `scan` wherever a token starts.

```stet
import local/numlit { Base, Exponent, Scanner, Separators, Suffix, Syntax }

fn main() {
  scanner = Scanner.new(Syntax {
    bases: [
      Base { radix: 10, fractions: true, exponent: Exponent { markers: "eE" } },
      Base { radix: 16, prefixes: ["0x"] },
      Base { radix: 2, prefixes: ["0b"] },
    ],
    separators: Separators { characters: "_" },
    suffixes: [Suffix { text: "i8", number_type: :signed(8) }],
  })

  if scanner.scan("n = 6.02e23;", 4) is some(real) {
    Console.print("{real.digits} × {real.scale_base}^{real.scale}, up to byte {real.end}")
  }

  // The scanner never reads a sign. Tell it when your parser has found a minus.
  if scanner.scan("-128i8", 1, negated: true)?.to_integer() is some(value) {
    Console.print("{value}")
  }

  _ = scanner.scan("0b102 + 1", 0) catch error {
    Console.print("{error.problem.name} at byte {error.at} of {error.start}..{error.end}")
  }
}
```

That program prints these lines:

```text
602 × 10^21, up to byte 11
-128
bad_digit at byte 4 of 0..5
```

`scan` takes the source and an offset in bytes, and never looks before that offset. It returns the
`Literal` that starts there, or none if no literal does. If the literal is wrong, it fails with a
`ScanError`, which has the problem, the place to point to and the span of the whole literal. Either
way, your lexer can carry on from `end`.

A literal's magnitude is `digits`, read in `radix`, times `scale_base` to the power `scale`. So
`1.50` is 150 × 10⁻², and `0x1.8p3` is 0x18 × 2⁻¹. Neither the digits nor the exponent has a limit.
A literal also has its sign in `is_negative`, its `number_type` and its `suffix`.

[demo/main.stet](demo/main.stet) is a small lexer to start from. Build it with
`stet build demo/main.stet -o tmp/demo`, and run `tmp/demo`.

## Declaring a syntax
`Syntax {}` allows whole decimal numbers and nothing else, and these fields allow more.
[syntax.stet](syntax.stet) describes each in full.

| Field | What it says |
|-|-|
| `bases` | Each base has a radix from 2 to 36, and its prefixes, such as `0x`, `$`, `36r` or none. It may have fractions and an exponent, which can be binary or required. |
| `separators` | These characters group digits. You choose whether `0x_FF`, `1__0`, `255_u8` and `1_` are allowed. With `before_exponent_digits`, so are `1e_5` and `6.02e+_23`. |
| `points` | You choose whether `.5` and `1.` are allowed, and whether literals have members, as in `1.max`. |
| `leading_zeros` | You choose whether `017` is decimal, octal or an error. |
| `suffixes` | Each suffix gives a type or a list of types, and can be limited to some radixes or to reals. |
| `unsuffixed` | These lists of types are for the whole or the real literals with no suffix, in all radixes or some. |

`Scanner.new` audits the declaration, and fails with what it finds. The audit reports mistakes, such
as a prefix that starts with a letter. If there are none, it reports collisions, such as a suffix
`f32` that's also the digits of `0x1f32`.

Two choices pass the audit, but can give a number that you didn't expect:
- **With octal leading zeros, a real suffix keeps a number decimal.** So `017` is 15, but with a
  real suffix `f`, `017f` is 17. Only the first has radix 8, and that decides which suffixes and
  lists apply to it.
- **A separator that your language also puts between values joins them.** With `,` as a separator,
  the arguments of `f(1,2)` are the one literal 12. The audit doesn't warn of it.

## Types and floats
A type is `:whole` or `:real`, which have no limits, or it's `:signed(bits)`, `:unsigned(bits)`,
`:float(size)` or `:float_of(float_type)`. A whole type only takes a number that's written with no
point and no exponent, so `1.0u8` and `1e2u8` are refused.

A suffix gives either one type or a list, and a list's types must be all whole or all real. A
literal gets the first type in its list that it fits, counting its sign. If it fits none, the error
is the last type's. A literal with no suffix that no list covers is just `:whole` or `:real`.

```stet
import local/numlit { Base, Exponent, FloatType, Scanner, Suffix, Syntax, Unsuffixed }

fn main() {
  exact_half = FloatType { format: :size(16), strictness: :exact }
  scanner = Scanner.new(Syntax {
    bases: [Base { radix: 10, fractions: true, exponent: Exponent { markers: "e" } }],
    suffixes: [
      Suffix { text: "u", number_types: [:unsigned(32), :unsigned(64)] },
      Suffix { text: "h", number_type: :float_of(exact_half) },
    ],
    unsuffixed: [Unsuffixed { kind: :real, number_types: [:float(32), :float(64)] }],
  })

  for source in ["4294967296u", "0.1", "1e39", "0.1h"] {
    found = scanner.scan(source, 0) catch error {
      Console.print("{source} is refused as {error.problem.name}")
      continue
    }

    literal = found else continue
    Console.print("{source} is {literal.number_type}")
    float = literal.number_type.float_type() else continue
    if literal.float_bits(float.format) is some(bits) {
      Console.print("  with the bits {bits.pattern.to_radix(16)}, rounded {bits.rounding}")
    }
  }
}
```

That program prints these lines:

```text
4294967296u is unsigned(64)
0.1 is float(32)
  with the bits 3dcccccd, rounded up
1e39 is float(64)
  with the bits 48078287f49c4a1d, rounded down
0.1h is refused as inexact
```

A float's format is `:size(16)`, 32, 64 or 128 for IEEE 754's, or `:size(80)` for x87's. It can also
be `:custom(exponent_bits, fraction_bits)`, with 2 to 15 exponent bits and 1 to 112 fraction bits.
No other format can be written, so check numbers from outside with `FloatSize.of`, `ExponentBits.of`
and `FractionBits.of`.

A float's strictness decides which literals it takes. The type `:float(32)` is a lenient float of
that size, and `:float_of` takes any format and strictness.

| A literal that | `lenient`, the default | `nonvanishing` | `exact` |
|-|-|-|-|
| would round to infinity | `out_of_range` | `out_of_range` | `out_of_range` |
| isn't zero, but rounds to zero | fits | `too_small` | `too_small` |
| needs any other rounding | fits | fits | `inexact` |

## Calls
| Call | What it does |
|-|-|
| `audit(syntax)` | Lists a declaration's mistakes, or else its collisions. |
| `Scanner.new(syntax)` | Makes a scanner, or fails with what the audit found. |
| `scanner.scan(source, at, negated)` | Returns the `Literal` at that offset, or none, or fails with a `ScanError`. |
| `scanner.find_end(source, at)` | Returns just where the literal ends, even if it's wrong. If only your parser can tell `-128i8` from `x-128i8`, have the lexer call this and the parser call `scan`. |
| `literal.fits(number_type)` | Says whether a type can take the literal, which helps if you infer its type. |
| `literal.to_integer()` | Returns a whole literal's value, as a `big.Integer`. |
| `literal.significand()` | Returns its digits as a `big.Nat`. |
| `literal.float_bits(format)` | Returns the bit pattern of the nearest value, and whether the magnitude was kept `exact` or rounded `up` or `down`. It's none if that would be infinite. |
| `literal.nearest_f64()` | Returns the nearest `F64`, or none if it's too large. |
| `number_type.float_type()` | Returns a sized float's format and strictness, or none for any other type. |

## Where a literal ends
| Source | Literal | Why |
|-|-|-|
| `1..5` | `1` | Two points are a range. |
| `1.max`, `1.e5`, `0x1.abs` | `1`, `1`, `0x1` | A name after a point is a member. With `members: false`, it's more of the literal if any base has fractions, so `1.5.x` is one error. |
| `0x1.ap3` | `0x1.ap3` | Digits with an exponent are a fraction, even if they start with a letter. So `0xFF.cap-1` is a float too, and `0x10.dp2px` is one with a bad digit. |
| `0x1.ap_3`, `0x1.ap_x` | `0x1.ap_3`, `0x1` | With `before_exponent_digits`, a digit after the separator shows an exponent. Without that choice, both have a member. |
| `1e+5`, `0x1e+5` | `1e+5`, `0x1e` | A sign is only taken after an exponent marker. |
| `0b102`, `12ab`, `1.2.3`, `1e_+5`, `1.５` | All of it, as one error | Whatever is attached to a literal belongs to it. |

If `.5` is allowed, a call at the second point of `1..5` finds that literal. So your lexer has to
pass over a run of points together, as the demo does for `1..5` and `1...5`.

[NOTES.md](NOTES.md) has the finer rules, such as how far an error reaches and which problem it
gets.

## What's proved
These rules hold for every scanner that `Scanner.new` makes, in any call that doesn't panic. The
claims are on the calls themselves, and in [laws.stet](laws.stet). [grammar.stet](grammar.stet)
defines a correctly spelled literal, and [numbers.stet](numbers.stet) defines which types take a
number and which float is nearest.

### Values and types
- **Scanning never rounds.** An accepted literal has exactly the digits, radix, scale and suffix
  that were written, whatever its type. `to_integer` and `significand` are exact too.
- **Only what you declared is accepted.** An accepted literal is spelled correctly by your
  declaration, and its suffix is one that's declared for its radix.
- **A correctly spelled literal gets the first type in its list that it fits.** It's refused only if
  it fits none, and then it has the last type's problem.
- **A type takes a number exactly when it fits.** A whole type takes all of its range, including the
  most negative number, and a float takes what the table above says. `scan` and `fits` agree on
  this.
- **A literal's bits are those of the format's nearest value, with ties to even.** They have its
  sign, come with the right direction of rounding, and are never an infinity or a NaN. A literal has
  no bits exactly when it would round to infinity, so one that fits a float always has them.
  - This covers `float_bits`, and not `nearest_f64`.

### Separators
- **Separators never change a value.** If you take them all out of an accepted literal, `scan`
  accepts what's left, with the same digits, radix, scale and type.
- **An exponent's digits may start with a separator exactly when you declare that.** With
  `before_exponent_digits`, you can put any declared separator before the first digit of an accepted
  literal's exponent. `scan` accepts all of the new text, with the same digits, radix, scale and
  type. With the choice off, no accepted exponent starts with one.
  - This covers adding one separator where there was none.

### Ends and errors
- **A misspelled literal gives one error, which covers all of it.** The error blames the spelling,
  and not the size.
  - The literal here is the text from the offset that you gave to where `find_end` says.
- **A bad digit doesn't split a literal,** so `0b102` is one error. A literal or an error is never
  empty, and never stops just before an ASCII letter, digit or underscore, or any combining mark.
  - If any base has fractions, it never stops just before a point and a digit, as in `0b1.1`.
  - If literals also have no members, it never stops just before a point and a name.
  - A typo after a point can still end a literal early, with no error. If literals have members,
    `0x1.aGp3` is `0x1` and a member.
  - That an error also reaches past other separators, or past an exponent's sign, is only tested.
- **No literal or error takes an ASCII space or line break.**
- **No literal or error swallows a range,** so `1..5` ends after the `1`.
- **No literal or error swallows a member,** so `1.max` and `0xFF.abs` end before the point.
  - This is for languages whose literals have members.
  - A member that starts like a fraction with an exponent is taken, so `0xFF.cap-1` is a float. That
    needs a base above 10 that has fractions, and the audit doesn't warn of it.
- **A correct literal ends just where it should.**
  - This covers one that's followed by a range, a member or the end of the source. It also covers
    any other character but a point, a separator or one that a name can hold.
  - It leaves out a literal that runs into a longer prefix, as `8` does in `8#`.

### The audit, and safety
- **If a declaration passes the audit, no text is a literal in two ways.** Nor can a literal have
  two lists of types, an empty list, or one with a type of the wrong kind.
- **`scan` and `find_end` always finish, and `find_end` never panics.** No index or sum in the
  package goes out of range.
  - The offset that you give must be at most the source's size.

## What's only tested
- The other calls are only tested not to panic. They check two of the package's own assumptions at
  run time, each with a `panic` that names it.
- Tests check that the audit passes a sound declaration, and that its examples show collisions. For
  generated declarations, a separate model of the grammar confirms that two rules compete in each
  collision that's reported. The mistakes that the audit reports are tested by examples.
- Tests check how far an error reaches beyond what's proved, such as past the separator and the sign
  in `1z'000e+3`. One damages each digit of generated literals in turn, and another puts separators
  before their exponents' signs.
- Tests check where a literal ends in the cases that aren't proved, such as `1'000'`. They also
  check whether text that isn't a correct literal gives an error, as `$1G` does, or none, as `$G1`
  does.
- Tests check which problem a misspelled literal gets, and where in it the error points.
- Tests check which characters outside ASCII are digits or belong to a name. Apart from combining
  marks, the proofs take that from the code.
- Tests check that the grammar is the one you'd expect. They compare the scanner with examples, and
  with the model on generated declarations. These have every radix, several prefixes and separators,
  every kind of suffix, negated literals, offsets and characters outside ASCII.
- Tests check how many exponent and fraction bits each size of float has, which the proofs take from
  the code. They compare the bits with known patterns, with the standard library's, and with a model
  that searches each format's values.
- `nearest_f64` rounds in a faster way that isn't proved. Tests compare it with `float_bits` and
  with the standard library, and try it at the ends of its range.
- [test/large.stet](test/large.stet) checks speed. It scans a million literals, and literals of a
  million digits, which it also converts to each size of float.

Run `stet prove` to check the proofs, and `stet test --scripts` to run the tests. Those in
[tests/](tests) are filed by subject, and the model of the grammar is
[tests/model.tests](tests/model.tests).
