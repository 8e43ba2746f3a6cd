# Reviews

## 2027-01-08, at 6a98911
No bug found.

### What was tried
All of it went through a caller that added the package with `stet add`.
- README.md's two examples, and about 150 edge cases by hand, many with a separator by an exponent.
- 6,000 generated declarations, of which 1,607 passed the audit. On 512,000 sources, what `scan`
  accepted or refused agreed with a new model made of regular expressions. No text had two readings.
- 232,000 of those sources had one damaged digit. Each gave one whole error, except where it no
  longer started like a literal, or a letter after its point made a member (2 and 5 below).
- 95,600 literals built at or beside ties, subnormals and overflow, in every radix and ten formats.
  `float_bits`, `nearest_f64` and `fits` for exact floats all agreed with exact fractions.
- Literals of 8 million digits or separators, which took under 3 s each, exponents at the ends of
  `Int`, and whole types of 1 and of 2⁶³ − 1 bits. Nothing panicked.
- The audit's time, which is quadratic in the suffixes: 0.1 s for 2,048, and 17 s for 16,384.

### For the owner to decide
These look deliberate, but could hurt a user. Unless it says otherwise, each has the demo's bases,
the separator `_` and members.
1. **A member can silently become a float.** `0xFF.cap-1` is the real 0xFFca × 2⁻⁹. With
   `before_exponent_digits`, so can a plain name: `0xFF.cap_1` is a real, and `0xFF.cap_1st` is an
   error. The audit passes these declarations. Should it report the collision?
2. **A typo can give a shorter literal and no error,** though SPEC.md says that a bad digit gives one
   error. `0x1.aGp3` and `0x1.ap_+3` are the whole number `0x1`, and `1.O5` is `1`, while `0x1.8Gp3`
   is an error. It happens without members too: with trailing points and the suffix `l`, `1l.e5` is
   `1l`, and with the separator `'`, `1'000'.5` is `1'000`. Only the caller's parser can object.
3. **With leading points, a lexer can read `1..5` as 1 and 0.5.** `scan("1..5", 2)` gives `.5`, as it
   never looks back. The demo, which README.md offers as a start, skips a byte at a time. So a copy of
   it with `Points { leading: true }` lists `1` and `.5` for its own `1..5`.
4. **A literal that no list covers has no range check.** With octal leading zeros and the list
   `[:signed(32)]` for radix 10, `99999999999` is out of range but `077777777777777` is accepted as
   `whole`. A mistyped radix in a list does the same, since the ticket has the audit pass it.
5. **A bad first digit after a symbol is no literal.** That suits `$G1`, but `&HG1`, `#xG1` and `#b_1`
   give none too, with the prefixes `&H`, `#x` and `#b`.
6. **A separator before an exponent's sign splits the error.** `1.5e_-3f32` gives a misplaced
   separator in `1.5e_`, and a lexer then finds a good `3f32`. With the separator `'`, `1e'+5` gives
   `missing_digits` in `1e`.

In two places the words say more than the program does. Tests pin what it does in both.
- README.md says of `0x1.abs` that with `members: false` the name is more of the literal. If
  hexadecimals have no fractions, `0x1.abs` and `0x1.F` are accepted as `0x1`, though `0x1.8` is an
  error.
- NOTES.md says that an error leaves out a sign with no digit after it. That holds for `1xe+y`, but
  the errors in `1e+` and `1e+y` cover all of the text, as the ticket asks of `1e+_`.

## 2027-01-08, a second review, at bb8f823
One small bug found.

### Bug
**An enclosing combining mark splits a literal.** These marks are Unicode's category Me, such as the
keycap U+20E3, the circle U+20DD and the Cyrillic hundred thousands sign U+0488.
- Input: `scan("1\u{20e3}2", 0)`, with JSON's, Go's or C's numbers declared.
- Right answer: one `bad_digit` error over all 5 bytes, as `1\u{301}2` gives over its 4. NOTES.md says
  that "a letter, digit or combining mark of any script is attached to a literal", and SPEC.md that a
  bad digit gives one error covering the whole literal.
- What it did: it accepted the whole number `1`, ending at byte 1, with no error. All 13 such marks
  do that, and `0b1\u{20dd}0` is accepted as `0b1`. With the usual keycap emoji,
  `1\u{fe0f}\u{20e3}2` is an error, but one that stops after 4 of its 8 bytes, inside the emoji.

### What was tried
All of it went through a caller that added the package with `stet add`. The first review compared the
scanner with models, so this one declared real languages and asked their own tools.
- Every short text over a small alphabet: 1.7 million against Go's scanner, 1.2 million against
  Python's parser, 199,000 against its JSON reader, 68,000 against gcc and 23,000 against rustc. They
  accepted the same texts, except for C suffixes that weren't declared, such as `uL`, and for checks
  that the other tool leaves until later (Go's digits in `0b7i`, and Rust's ranges). Go's, Python's
  and JSON's values agreed too, leaving out scales beyond ±300.
- 25,692 C literals, in four whole types and five sizes of float. Each had gcc's type and bits.
- Every character outside ASCII, between two digits. That found the bug.
- 23 declarations by hand, after CSS, Java, Pascal, Erlang, Ruby, JavaScript and Fortran, or with
  mistakes. The audit's messages and examples were right.
- A lexer's time on 17 repeated patterns at two sizes, which grew in proportion. An 8 MB float took
  under 3 s. With 70 prefixes, the audit took 0.1 s for 200 suffixes, and 16 s for 2,000.
- A scanner that's a constant, one shared by tasks, generated text at every offset, and a release of
  the caller. Nothing panicked.

### For the owner to decide
These look deliberate, but give a different number with no error.
1. **The audit passes a separator that the language probably uses between values.** With `,`, the
   arguments of `f(1,2)` are the one literal 12. README.md doesn't warn of it.
2. **A real suffix turns an octal into a decimal.** With octal leading zeros and a real suffix `r`,
   `017` is 15 but `017r` is 17. That's right for Go's `017i` and Java's `017f`, but a declaration can't
   choose otherwise, and neither README.md nor NOTES.md gives the rule.
