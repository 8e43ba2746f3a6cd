# Notes

## Open questions
None.

## Rules that must always hold
1. Digit separators never change a value.
2. Scanning never rounds. The digits and the scale are exactly the number that was written, however
   long it is and whatever its type.
3. A whole number is accepted for a sized type exactly when it fits, including the most negative
   one.
4. A bad digit gives one error that covers the whole literal, so `0b102` is never split in two.
5. A literal doesn't swallow a range or a member: `1..5` ends after the `1`, and so does `1.max` in
   a language whose literals have members. The one exception is a member that starts like a fraction
   with an exponent.
6. If a declaration passes its audit, no literal has two readings.
7. No source text crashes or hangs the scanner, or a conversion to any float format.
8. A literal's bits are those of the format's nearest value to what was written, with ties to even.
   A negated literal sets the sign bit, even on zero. One that would round to infinity has no bits.
9. A correctly spelled literal gets the first type in its list that it fits, and is refused only if
   it fits none. The error is then the last type's.
10. With `before_exponent_digits` on, a separator before an exponent's first digit changes nothing
    about the literal's digits, scale or type. With it off, no literal has one there.
11. A combining mark of any kind never ends a literal or an error.
12. Where literals have no members and some base has fractions, no literal or error ends directly
    before a point and a name.

## Other rules
### Declarations
- Prefixes, separators and exponent markers are ASCII. A prefix can't start with a letter or an
  underscore, a separator can't be a space, and a suffix is a word.
- Two rules collide even if they only compete for a character. So the audit refuses the suffix `_km`
  beside the separator `_`, and `em` on hexadecimals. With `before_exponent_digits` and the marker
  `e`, it refuses the suffixes `e_5` and `e__5`, but not `e_` or `e_x`.
- A list for literals with no suffix passes the audit even if no literal could get it, so that
  dialects can share their lists. So do two lists that only meet where there are no literals.
- A declaration with no bases passes the audit, and finds no literals.

### Values
- `digits` keeps the case and the leading and trailing zeros that were written.
- A sized type's range is the same in every base, so `0xFFi8` is out of range. `-0u8` is accepted.
- A lone `0` is decimal even where a leading zero means octal, so it only takes a decimal's suffixes
  and lists.

### Where a literal starts and ends
- The longest prefix wins. One that starts with a symbol, such as `$`, only counts before a decimal
  digit or a digit of its base, so `$name` and `$G1` aren't literals and `%2` is a bad one. A
  leading point may come between them, but not a member's, so `$.each` isn't a literal.
- A letter, digit or combining mark of any script is attached to a literal, so `1é` is one error.
  Other characters end it, as in `2×3`.
- A separator such as `'` isn't taken if no letter or digit follows it, unless trailing separators
  are allowed or an error takes the sign after it. None may come directly after a point, or between
  an exponent's marker and its sign.
- If any base has fractions, a point before a decimal digit of any script belongs to the literal. So
  to read the `0.1` of `pair.0.1` as two indexes, a lexer needs a second scanner, made from
  `Syntax {}`.
- A sign is always taken directly after a number's own exponent marker, as in the errors `1e+` and
  `1e+y`. It's never taken after a marker that's in a suffix or a member, even if the number is
  wrong. After any other marker, or after a marker and separators, an error takes it only if a digit
  follows.
  - `1xe+5`, `1e_+5` and `1e'+5` are each one error, but the error in `1xe+y` is `1xe`, and that in
    `1e_+y` is `1e_`.
  - With the suffix `e_`, `1e_+5` is a sum, and the error in `1__0e_+5` ends before the sign. With
    members, `0x1.ap_-3` and `0x1G.Ap_-3` end before the point.
  - With `before_exponent_digits`, any number of separators may come before the digit that shows an
    exponent, even without repeats. So `1xe+_5` and `0x1.ap__3` are each one error, but the error in
    `1xe+_y` is `1xe`.

### Which problem an error gets
- A point that's taken after a correctly spelled literal, and can't start its fraction, is a
  `misplaced_point`, whether or not that literal fits its type. So are those of `1u8.0` and
  `256u8.0`, and without members `1.5.x`, `1u8.e5`, and `0x1.F` with no hexadecimal fractions. But
  `1u7.0` and `1.0u8.0` blame the suffix, and `0b1.2` blames its digit.
- Other leftover letters are an `unknown_suffix` if one of the base's suffixes starts with the same
  byte, and otherwise a `bad_digit`.
- A letter that's a declared suffix or exponent marker isn't a bad digit, even where the digits are
  missing. So with the suffix `u`, the error in `0xu.` ends before the point, as `0x1u.` does.
