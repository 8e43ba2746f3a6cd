# Notes

## Open questions
- **Is `1e2u8` or `1.0u8` a whole number?** Here a whole number is one that's written with no point
  and no exponent, so both are refused.
- **Who reads the minus sign?** Only the language's parser knows whether it negates or subtracts. So
  the scanner never reads it, and the caller says when a literal is negated.
- **May a language keep a collision?** No. A scanner can't be made from a declaration that fails
  its audit, since some literal would silently mean something that its author didn't intend.

## Rules that must always hold
1. Digit separators never change a value.
2. Scanning never rounds. The digits and the scale are exactly the number that was written, however
   long it is.
3. A whole number is accepted for a sized type exactly when it fits, including the most negative one.
4. A bad digit gives one error that covers the whole literal, so `0b102` is never split in two.
5. A literal doesn't swallow a range or a member: `1..5` ends after the `1`, and so does `1.max` in
   a language whose literals have members.
6. If a declaration passes its audit, no literal has two readings.
7. No source text crashes or hangs the scanner.
