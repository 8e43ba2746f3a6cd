# numlit
Scans the number literals of your language, such as `0xFF`, `1_000`, `6.02e23`, `0x1.8p3` and
`255u8`. You declare the prefixes, separators, exponents and suffixes that it allows. The scanner
decides where each literal ends and gives its exact digits, scale and type, and an audit finds rules
that collide.

Add it to a Stet program with `stet add PATH/TO/THIS/FOLDER local/numlit`.

```stet
import local/numlit { Base, Exponent, Scanner, Separators, Suffix, Syntax }

fn main() {
  scanner = Scanner.new(Syntax {
    bases: [
      Base { radix: 10, fractions: true, exponent: Exponent { markers: "eE" } },
      Base { radix: 16, prefixes: ["0x"] },
      Base { radix: 2, prefixes: ["0b"] },
    ],
    separators: Separators { characters: "_" },
    suffixes: [Suffix { text: "i8", number_type: :signed(8) }],
  })

  if scanner.scan("n = 6.02e23;", 4) is some(real) {
    Console.print("{real.digits} {real.scale} {real.end}")  // 602 21 11
  }

  // The scanner never reads a sign. Tell it when your parser has found one.
  if scanner.scan("-128i8", 1, negated: true)?.to_integer() is some(value) {
    Console.print("{value}")  // -128
  }

  _ = scanner.scan("0b102 + 1", 0) catch error {
    Console.print("{error.problem.name} in {error.start}..{error.end}")  // bad_digit in 0..5
  }
}
```

[demo/main.stet](demo/main.stet) is a small lexer to start from. Build it with
`stet build demo/main.stet -o tmp/demo`, and run `tmp/demo`.

## Calls
Offsets count bytes. Call the scanner where a token starts, since it never looks before `at`.

| Call | What it does |
|-|-|
| `audit(syntax)` | Lists a declaration's mistakes, or else its collisions, such as a suffix `f32` that's also the digits of `0x1f32`. |
| `Scanner.new(syntax)` | Makes a scanner, or fails with what the audit found. |
| `scanner.scan(source, at, negated)` | Returns the `Literal` at that offset, or none. A `ScanError` has the whole literal's span, the place to point to and the problem. |
| `scanner.find_end(source, at)` | Returns just where it ends, even if it's wrong. If only your parser can tell `-128i8` from `x-128i8`, have the lexer call this and the parser call `scan`. |
| `literal.fits(number_type)` | Says whether a type can take it, for a literal whose type you infer. |
| `literal.to_integer()` | Returns a whole literal's value, as a `big.Integer`. |
| `literal.significand()` | Returns its digits as a `big.Nat`. |
| `literal.nearest_f64()` | Returns the nearest float, or none if it's too large. Only this call rounds. |

A literal's magnitude is `digits`, read in `radix`, times `scale_base` to the power `scale`, and its sign
is `is_negative`. So `1.50` is 150 × 10⁻², and `0x1.8p3` is 0x18 × 2⁻¹. It also has its `number_type`
and `suffix`. Neither the digits nor the exponent has a limit.

## What you can declare
[syntax.stet](syntax.stet) describes each field.

| Field | Choices |
|-|-|
| `bases` | A radix from 2 to 36, its prefixes (`0x`, `$`, `36r` or none), whether it has fractions, and its exponent, which may be binary or required |
| `separators` | Their characters, and whether `0x_FF`, `1__0`, `255_u8` and `1_` are allowed |
| `points` | Whether `.5` and `1.` are allowed, and whether literals have members |
| `leading_zeros` | Whether `017` is decimal, octal or an error |
| `suffixes` | Each one's type (`whole`, `signed(bits)`, `unsigned(bits)`, `real` or `float(bits)`), and the literals that it may follow |

## Where a literal ends
| Source | Literal | Why |
|-|-|-|
| `1..5` | `1` | Two points are a range. |
| `1.max`, `1.e5`, `0x1.abs` | `1`, `1`, `0x1` | A name after a point is a member. With `members: false`, it's more of the literal. |
| `0x1.ap3` | `0x1.ap3` | Digits with an exponent are a fraction, even if they start with a letter. So is `0xFF.cap-1`, and `0x10.dp2px` is a bad one. |
| `1e+5`, `0x1e+5` | `1e+5`, `0x1e` | A sign is only taken after an exponent marker. |
| `0b102`, `12ab`, `1.2.3`, `1.５` | All of it, as one error | Whatever is attached belongs to it. |

## What's proved
[grammar.stet](grammar.stet) says what a correctly spelled literal is and what it means, apart from
the code that scans one. The claims of `scan` and `find_end`, and [laws.stet](laws.stet), are in its
terms. They hold for every scanner that `Scanner.new` makes, and every call that returns or fails.
- **Scanning never rounds.** What `scan` accepts is spelled correctly by your declaration, and its
  digits, radix, scale, type and suffix are exactly those written in the source. Its suffix is one
  that's declared for its radix.
- **A literal is accepted exactly when it fits.** If the text up to `find_end` is spelled correctly,
  `scan` accepts it if it's in its type's range, including the most negative number, and otherwise
  says `out_of_range`. Any other text gives a different error. `fits` follows the same rule, and
  `to_integer` and `significand` are exact.
- **Separators never change a value.** Take them all out of an accepted literal, and `scan` accepts
  the text that's left, with the same digits, radix, scale and type.
- **A bad digit gives one error.** A literal or its error runs from `at` to where `find_end` says.
  That's never empty, and is never just before an ASCII letter, digit or underscore, so `0b102`
  can't be split. Nor can `0b1.1`, if any base has fractions. It never takes an ASCII space or line
  break. The rest of how far an error reaches is only tested.
- **A range is never swallowed,** even by an error, so `1..5` ends after the `1`.
- **Nor is a member, unless it starts like a fraction with an exponent.** So `1.max` and `0xFF.abs`
  end before the point if literals have members, but `0x10.dp2px` doesn't. That exception needs a
  base above 10 that has fractions.
- **A correct literal ends just where it should** before a range, a member, the end of the source,
  or anything but a point, a separator or a name's character. This leaves out a literal that runs
  into a longer prefix, as `8` does in `8#`.
- **No text is a literal in two ways,** if its declaration passes the audit.
- `scan` and `find_end` always finish, and no index or sum in the package goes out of range, as long
  as `at` is at most the source's size. `find_end` never panics.

Three assumptions are checked at run time instead, each with a `panic` that names it.

## What's only tested
- That the audit passes a sound declaration, and that its examples show collisions. A separate model
  of the grammar confirms that two rules compete in each collision that's reported for a generated
  declaration. The mistakes that it reports, such as a bad prefix, are tested by examples.
- That an error goes on past a separator, an exponent's sign or a point with no digit after it, as in
  `1z'000e+3`. A test damages each digit of generated literals, one at a time.
- Where a literal ends in the cases that aren't proved above, such as `1'000'`, and whether text
  that isn't a correct literal gives an error or none, as `$1G` and `$G1` do.
- Which problem a misspelled literal has, and where in it the error points.
- Which characters outside ASCII are digits or belong to a name. The proofs take that from the code.
- That the grammar is the one you'd expect. The scanner is compared with examples, and with that
  model on generated declarations. These have every radix, several prefixes and separators, every
  kind of suffix, negated literals, offsets and characters outside ASCII.
- `nearest_f64` is tested at the ends of its range, and against the standard library.
- test/large.stet scans a million literals, and literals of a million digits.
