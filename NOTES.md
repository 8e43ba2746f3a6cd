# Notes

## Open questions
- **Is `1e2u8` or `1.0u8` a whole number?** Here a whole number is one that's written with no point
  and no exponent, so both are refused.
- **Who reads the minus sign?** Only the language's parser knows whether it negates or subtracts. So
  the scanner never reads it, and the caller says when a literal is negated.
- **May a language keep a collision?** No. A scanner can't be made from a declaration that fails
  its audit, since some literal would silently mean something that its author didn't intend.
- **Is `1.x5` a bad digit or a member?** In a language whose literals have members, it's a member,
  since nothing tells it from `1.max`. So is the `aGp3` of `0x1.aGp3`.
- **May a language have both members and hexadecimal floats?** The audit allows it, and the float
  wins. So `0xFF.cap-1` is silently a float and not the member `cap` less 1, and `0x10.dp2px` is a
  float with a bad digit. The alternative is to make such a fraction start with 0 to 9, which would
  lose `0x1.ap3`.
- **Is `$G1` a bad literal?** Here it's no literal, since `$name` may have another use. The
  alternative is an option for languages in which the symbol only starts numbers.
- **Is `1xe+y` one error?** Here the error is `1xe`, since a sign with no digit after it is likelier
  to be an operator, as in `2size+y`. So a second bad digit in that place is left out of the error.
- **Is it a collision if two rules only compete for a character?** Here it is. So the audit refuses
  the suffix `_km` beside the separator `_`, and `em` on hexadecimals, though `12_km` and `0x1em`
  have just one reading. To allow them, the scanner would have to look for the suffix first.
- **Should a `float` suffix check its range?** It doesn't, so `1e999f32` is scanned exactly. A check
  would need the declaration to give the float's format.

## Rules that must always hold
1. Digit separators never change a value.
2. Scanning never rounds. The digits and the scale are exactly the number that was written, however
   long it is.
3. A whole number is accepted for a sized type exactly when it fits, including the most negative one.
4. A bad digit gives one error that covers the whole literal, so `0b102` is never split in two.
5. A literal doesn't swallow a range or a member: `1..5` ends after the `1`, and so does `1.max` in
   a language whose literals have members. The one exception is a member that starts like a fraction
   with an exponent.
6. If a declaration passes its audit, no literal has two readings.
7. No source text crashes or hangs the scanner.

## Other rules
- A sized type's range is the same in every base, so `0xFFi8` is out of range. `-0u8` is accepted.
- A lone `0` is decimal even where a leading zero means octal, so it only takes a decimal's suffixes.
- A declaration with no bases passes the audit, and finds no literals.
- `digits` keeps the case and the leading and trailing zeros that were written.
- The longest prefix wins. One that starts with a symbol, such as `$`, only counts before a decimal
  digit or a digit of its base, so `$name` isn't a literal and `%2` is a bad one. A leading point
  may come between them, but not a member's, so `$.each` isn't a literal.
- A letter that's a declared suffix or exponent marker isn't a bad digit, even where the digits are
  missing. So with the suffix `u`, the error in `0xu.abs` ends before the point, as `0x1u.abs` does.
- A letter, digit or combining mark of any script is attached to a literal, so `1é` is one error.
  Other characters end it, as in `2×3`.
- A separator such as `'` isn't taken if no letter or digit follows it, unless trailing separators
  are allowed. No separator may come directly after a point, an exponent marker or its sign.
- A point before a decimal digit of any script belongs to the literal, unless no base has fractions.
  So a lexer can read the `0.1` of `pair.0.1` as two indexes with a second scanner, made from
  `Syntax {}`.
- Leftover letters are an `unknown_suffix` if one of the base's suffixes starts with the same
  byte, and otherwise a `bad_digit`.
- Prefixes, separators and exponent markers are ASCII. A prefix can't start with a letter or an
  underscore, a separator can't be a space, and a suffix is a word.
