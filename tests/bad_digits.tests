// Tests that a bad digit gives one error, which covers the whole literal.

import numlit { Base, ScanError, Scanner, Syntax }
import random
import ./draws { pick, random_lead, random_sound_syntax, random_source }
import ./helpers { error_in }
import ./model { Reading, readings }

const foreign_digits: List<Text> = ["٢", "५", "５", "𝟗"]

test "a bad digit in a valid literal gives one error over all of it" (seed: Int) {
  var rng = random.new(seed)
  syntax = random_sound_syntax(edit rng)
  scanner = Scanner.new(syntax)

  for _ in 0..200 {
    lead = random_lead(edit rng)
    source = random_source(edit rng, syntax)
    literal = source[..scanner.find_end(source, 0) else continue]
    reading = readings(syntax, literal).first() else continue
    past_radix = min(reading.base.radix, 35).to_radix(36, 1)

    for at, byte in literal.bytes {
      is_digit = byte.is_digit() or byte.to_digit(reading.base.radix) is not none
      if at < reading.prefix.size or not is_digit { continue }

      for bad in [past_radix, "z", "é", pick(edit rng, foreign_digits)] {
        typo = Typo { syntax, reading, literal, at, bad }
        if typo.means_something_else() { continue }

        padded = "{lead}{typo.damaged()} "
        error = error_in(scanner, padded, lead.size)
        expect padded[error.start..error.end] == typo.damaged()
      }
    }
  }
}

test "each radix takes its last digit, and refuses the next in one error" {
  radix = each(2..36)
  scanner = Scanner.new(Syntax { bases: [Base { radix, prefixes: ["0r"] }] })
  expect scanner.scan("0r10{(radix - 1).to_radix(36, 1)}1 ", 0)?.end == 6

  error = ScanError { start: 0, end: 6, at: 4, problem: :bad_digit }
  _ = scanner.scan("0r10{radix.to_radix(36, 1)}1 ", 0) catch e {
    expect e == error
    return
  }

  panic("the digit isn't refused")
}

// A valid literal, and the character that's put in place of its digit at an offset.
data Typo { syntax: read Syntax, reading: read Reading, literal: Str, at: Size, bad: Str }

fn Typo.damaged(self) -> Text { "{@literal[..@at]}{@bad}{@literal[@at + 1..]}" }

// These are the typos that needn't give one error, because they don't leave just a bad digit.
fn Typo.means_something_else(self) -> Bool {
  @starts_no_literal()
    or @makes_a_member()
    or @has_a_use()
    or @frees_a_bare_point()
    or @frees_a_sign()
}

// Only 0 to 9 can start a literal.
fn Typo.starts_no_literal(self) -> Bool {
  is_first = not @literal[..min(@at, 1)].bytes.any(first => first.is_digit())
    and @literal[@reading.prefix.size..@at].bytes.all(before => before.to_digit(36) is none)
  is_first and not @bad[0].is_digit()
}

// What follows the point may now be a name, as in 1.z5 and 0x1.azp3.
fn Typo.makes_a_member(self) -> Bool {
  is_letter = not @bad[0].is_digit() and not foreign_digits.has(@bad)
  @syntax.points.members
    and ((is_letter and @literal[..@at].ends_with(".")) or @fraction().get(0)?.is_letter() == true)
}

// The character may be part of a prefix or of another literal, as the b of 0b1 is.
fn Typo.has_a_use(self) -> Bool {
  damaged = @damaged()
  for size in @at + @bad.size..=damaged.size {
    head = damaged.slice(0, size) else continue
    if @syntax.bases.any(base => base.prefixes.has(head)) { return true }
    if not readings(@syntax, head).is_empty() { return true }
  }

  false
}

// A marker or a suffix isn't a bad digit. So 0xu. ends before its point, as 0x1u. does.
fn Typo.frees_a_bare_point(self) -> Bool {
  is_declared =
    @is_marker() or @syntax.suffixes.any(suffix => @damaged()[@at..].starts_with("{suffix.text}."))
  is_declared and @literal[@at..].has('.') and @fraction() == ""
}

// After a new marker, the old one may be a suffix, and then its sign is an operator.
fn Typo.frees_a_sign(self) -> Bool {
  @is_marker()
    and @syntax.suffixes.any(
      suffix => @literal.contains("{suffix.text}+") or @literal.contains("{suffix.text}-")
    )
}

fn Typo.is_marker(self) -> Bool { @reading.base.exponent.markers.contains(@bad) }

fn Typo.fraction(self) -> Str { @literal.cut('.').1 else "" }
