# Notes

## Open questions
None.

## Rules that must always hold
1. Digit separators never change a value.
2. Scanning never rounds. The digits and the scale are exactly the number that was written, however
   long it is and whatever its type.
3. A whole number is accepted for a sized type exactly when it fits, including the most negative one.
4. A bad digit gives one error that covers the whole literal, so `0b102` is never split in two.
5. A literal doesn't swallow a range or a member: `1..5` ends after the `1`, and so does `1.max` in
   a language whose literals have members. The one exception is a member that starts like a fraction
   with an exponent.
6. If a declaration passes its audit, no literal has two readings.
7. No source text crashes or hangs the scanner, or a conversion to any float format.
8. A literal's bits are those of the format's nearest value to what was written, with ties to even.
   A negated literal sets the sign bit, even on zero. One that would round to infinity has no bits.
9. A correctly spelled literal gets the first type in its list that it fits, and is refused only if it
   fits none. The error is then the last type's.
10. With `before_exponent_digits` on, a separator before an exponent's first digit changes nothing
    about the literal's digits, scale or type. With it off, no literal has one there.
11. A combining mark of any kind never ends a literal or an error.
12. Where literals have no members and some base has fractions, no literal or error ends directly
    before a point and a name.

## Other rules
- A float's size is 16, 32, 64 or 128 for IEEE 754's formats, or 80 for x87's. A custom format has 2
  to 15 exponent bits and 1 to 112 fraction bits. No other size or format can be written.
- No sized float takes a literal that would round to infinity. A nonvanishing or exact one refuses
  one that isn't zero but rounds to zero, as `too_small`. An exact one refuses any other that needs
  rounding, as `inexact`. `scan` and `fits` agree, and a misspelling is reported ahead of all three.
- A list of types can't be empty, mix whole and real types, or be of the wrong kind for its literals.
  No literal may be covered by two, and a suffix can't give both a type and a list. A literal that no
  list covers is unsized.
- A list for literals with no suffix passes the audit even if no literal could get it, so that
  dialects can share their lists. So do two lists that only meet where there are no literals.
- A whole number is one that's written with no point and no exponent, so `1e2u8` and `1.0u8` are
  refused.
- The scanner never reads a minus sign. The caller says when a literal is negated.
- A scanner can't be made from a declaration that fails its audit.
- If literals have members, the `x5` of `1.x5` is a member, and so is the `aGp3` of `0x1.aGp3`.
- A language may have both members and hexadecimal floats, and the float wins. So `0xFF.cap-1` is a
  float, and `0x10.dp2px` is a float with a bad digit.
- A sign directly after a number's own exponent marker is always taken, so the errors in `1e+` and
  `1e+y` cover it. If the marker comes after a stray character, or separators come between it and the
  sign, an error only takes the sign if a digit follows. So `1xe+5`, `1e_+5` and `1e'+5` are each one
  error, but the error in `1xe+y` is `1xe`, and that in `1e_+y` is `1e_`.
- A marker in a suffix or a member takes no sign, even if the number before it is wrong. With the
  suffix `e_`, `1e_+5` is a sum, and the error in `1__0e_+5` ends before the sign. With members,
  `0x1.ap_-3` and `0x1G.Ap_-3` end before the point.
- With `before_exponent_digits`, it's still the digit after the separators that shows an exponent.
  So `0xFF.cap_1` is a float and `1xe+_5` is one error, but `0xFF.cap_x` has a member and the error in
  `1xe+_y` is `1xe`. Likewise the suffix `e_5` collides with the marker `e`, but `e_` and `e_x` don't.
  Several separators count as one does, even without repeats: `0x1.ap__3` is then one error, and the
  suffix `e__5` still collides.
- Two rules collide even if they only compete for a character. So the audit refuses the suffix `_km`
  beside the separator `_`, and `em` on hexadecimals.
- A sized type's range is the same in every base, so `0xFFi8` is out of range. `-0u8` is accepted.
- A lone `0` is decimal even where a leading zero means octal, so it only takes a decimal's suffixes
  and lists.
- A declaration with no bases passes the audit, and finds no literals.
- `digits` keeps the case and the leading and trailing zeros that were written.
- The longest prefix wins. One that starts with a symbol, such as `$`, only counts before a decimal
  digit or a digit of its base, so `$name` and `$G1` aren't literals and `%2` is a bad one. A leading
  point may come between them, but not a member's, so `$.each` isn't a literal.
- A letter that's a declared suffix or exponent marker isn't a bad digit, even where the digits are
  missing. So with the suffix `u`, the error in `0xu.` ends before the point, as `0x1u.` does.
- A letter, digit or combining mark of any script is attached to a literal, so `1é` is one error.
  Other characters end it, as in `2×3`.
- A separator such as `'` isn't taken if no letter or digit follows it, unless trailing separators
  are allowed or an error takes the sign after it. No separator may come directly after a point, or
  between an exponent's marker and its sign. One after the sign, or after a marker with no sign,
  needs `before_exponent_digits`.
- A point before a decimal digit of any script belongs to the literal, unless no base has fractions.
  So a lexer can read the `0.1` of `pair.0.1` as two indexes with a second scanner, made from
  `Syntax {}`.
- Without members, the same goes for a point before a name. If it follows a correctly spelled literal
  and can't start a fraction, it's a `misplaced_point`, as in `1.5.x`, `1u8.e5`, and `0x1.F` with no
  hexadecimal fractions.
- The sample lexer passes over two or more points in a row together, so it lists 1 and 5 for `1..5`
  and `1...5`, even with leading points.
- Leftover letters are an `unknown_suffix` if one of the base's suffixes starts with the same
  byte, and otherwise a `bad_digit`. But if a correctly spelled literal with a suffix comes before a
  point that's taken, the problem is a `misplaced_point` there, whether or not that literal fits its
  type. So `1u8.0` and `256u8.0` blame the point, while `1u7.0` and `1.0u8.0` blame the suffix.
- Prefixes, separators and exponent markers are ASCII. A prefix can't start with a letter or an
  underscore, a separator can't be a space, and a suffix is a word.
