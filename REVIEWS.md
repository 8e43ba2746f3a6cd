# Reviews

## 2027-01-08, at 6a98911
No bug found.

### What was tried
All of it went through a caller that added the package with `stet add`.
- README.md's two examples, and about 150 edge cases by hand, many with a separator by an exponent.
- 6,000 generated declarations, of which 1,607 passed the audit. On 512,000 sources, what `scan`
  accepted or refused agreed with a new model made of regular expressions. No text had two readings.
- 232,000 of those sources had one damaged digit. Each gave one whole error, except where it no
  longer started like a literal, or a letter after its point made a member (2 and 5 below).
- 95,600 literals built at or beside ties, subnormals and overflow, in every radix and ten formats.
  `float_bits`, `nearest_f64` and `fits` for exact floats all agreed with exact fractions.
- Literals of 8 million digits or separators, which took under 3 s each, exponents at the ends of
  `Int`, and whole types of 1 and of 2⁶³ − 1 bits. Nothing panicked.
- The audit's time, which is quadratic in the suffixes: 0.1 s for 2,048, and 17 s for 16,384.

### For the owner to decide
These look deliberate, but could hurt a user. Unless it says otherwise, each has the demo's bases,
the separator `_` and members.
1. **A member can silently become a float.** `0xFF.cap-1` is the real 0xFFca × 2⁻⁹. With
   `before_exponent_digits`, so can a plain name: `0xFF.cap_1` is a real, and `0xFF.cap_1st` is an
   error. The audit passes these declarations. Should it report the collision?
2. **A typo can give a shorter literal and no error,** though SPEC.md says that a bad digit gives one
   error. `0x1.aGp3` and `0x1.ap_+3` are the whole number `0x1`, and `1.O5` is `1`, while `0x1.8Gp3`
   is an error. It happens without members too: with trailing points and the suffix `l`, `1l.e5` is
   `1l`, and with the separator `'`, `1'000'.5` is `1'000`. Only the caller's parser can object.
3. **With leading points, a lexer can read `1..5` as 1 and 0.5.** `scan("1..5", 2)` gives `.5`, as it
   never looks back. The demo, which README.md offers as a start, skips a byte at a time. So a copy of
   it with `Points { leading: true }` lists `1` and `.5` for its own `1..5`.
4. **A literal that no list covers has no range check.** With octal leading zeros and the list
   `[:signed(32)]` for radix 10, `99999999999` is out of range but `077777777777777` is accepted as
   `whole`. A mistyped radix in a list does the same, since the ticket has the audit pass it.
5. **A bad first digit after a symbol is no literal.** That suits `$G1`, but `&HG1`, `#xG1` and `#b_1`
   give none too, with the prefixes `&H`, `#x` and `#b`.
6. **A separator before an exponent's sign splits the error.** `1.5e_-3f32` gives a misplaced
   separator in `1.5e_`, and a lexer then finds a good `3f32`. With the separator `'`, `1e'+5` gives
   `missing_digits` in `1e`.

In two places the words say more than the program does. Tests pin what it does in both.
- README.md says of `0x1.abs` that with `members: false` the name is more of the literal. If
  hexadecimals have no fractions, `0x1.abs` and `0x1.F` are accepted as `0x1`, though `0x1.8` is an
  error.
- NOTES.md says that an error leaves out a sign with no digit after it. That holds for `1xe+y`, but
  the errors in `1e+` and `1e+y` cover all of the text, as the ticket asks of `1e+_`.
