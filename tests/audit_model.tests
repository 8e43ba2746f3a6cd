// Checks that each collision which the audit reports is real, so that it refuses no sound
// declaration. scanner_model.tests checks that it misses none.

import numlit { Base, Flaw, FlawKind, FlawedSyntax, Scanner, Suffix, Syntax, audit }
import random
import ./draws { random_syntax }
import ./model { Reading, lists_for, readings }

fn is_real(syntax: Syntax, flaw: Flaw) -> Bool {
  Flaw { kind, subject, example } = flaw
  separators = syntax.separators.characters
  found = readings(syntax, example)
  suffixed = found.filter(reading => reading.value.suffix == subject)

  match kind {
    :repeated_prefix => syntax.bases.sum(base => base.prefixes.count(other => other == subject)) > 1
    :repeated_suffix => syntax.bases.any(base => has_rival_suffixes(syntax, base, subject))
    :repeated_list => twice_listed(syntax).has(subject)
    :prefix_has_separator => has_prefix(syntax, subject)
      and subject.chars.any(character => separators.chars.has(character))
    :suffix_has_separator =>
      syntax.suffixes.any(suffix => suffix.text == subject) and separators.bytes.has(subject[0])

    // The example is a literal with a shorter prefix, and this one would be taken instead.
    :prefix_hides_literal => found.any(reading => reading.prefix.size < subject.size)
      and syntax.bases.any(base => takes_prefix(base, subject, example))

    // The example has the suffix, but it would still be a number up to the suffix's first letter.
    :suffix_is_digit => {
      head = example.first_bytes(example.size - subject.size + 1)
      has_rival(suffixed, readings(syntax, head).filter(reading => reading.value.suffix == ""))
    }

    // The same letter starts the suffix in one reading, and an exponent in another.
    :suffix_is_exponent => {
      heads = readings_of_heads(syntax, example)
      has_rival(
        heads.filter(reading => reading.value.suffix == subject and not reading.has_exponent),
        heads.filter(reading => reading.has_exponent),
      )
    }

    :marker_is_digit => has_rival(
      found.filter(reading => reading.has_exponent),
      found.filter(reading => reading.value.digits.contains(subject)),
    )

    // The example is a fraction, and it's also a literal and a name.
    :fraction_is_member => {
      (number, name) = example.cut('.')
      syntax.points.members
        and name?.get(0)?.is_letter() == true
        and has_rival(
          found.filter(reading => "{reading.base.radix}" == subject),
          readings(syntax, number),
        )
    }

    // No drawn declaration has a mistake.
    :bad_prefix | :bad_separator | :bad_marker | :bad_suffix | :unusable_suffix => false
    :unusable_base | :missing_marker | :bad_binary_exponent => false
    :empty_list | :mixed_list | :type_and_list | :wrong_kind_of_list => false
  }
}

fn has_prefix(syntax: Syntax, prefix: Str) -> Bool {
  syntax.bases.any(base => base.prefixes.has(prefix))
}

// A prefix that starts with a symbol only counts before a digit.
fn takes_prefix(base: Base, prefix: Str, text: Str) -> Bool {
  rest = text.strip_prefix(prefix) else return false
  base.prefixes.has(prefix)
    and (prefix[0].is_digit() or rest.get(0)?.to_digit(max(base.radix, 10)) is not none)
}

// Says whether some literal of this base could end in either of two suffixes with this spelling.
fn has_rival_suffixes(syntax: Syntax, base: Base, text: Str) -> Bool {
  alike = syntax.suffixes.filter(suffix => suffix.text == text)
  numbers_in(base).any(number => alike.count(suffix => is_read(syntax, base, number, suffix)) > 1)
}

// Names the literals with no suffix that two lists cover.
fn twice_listed(syntax: Syntax) -> List<Text> {
  syntax.bases
    .flat_map(numbers_in)
    .flat_map(number => readings(syntax, number))
    .filter(reading => reading.value.suffix == "" and lists_for(syntax, reading.value).size > 1)
    .map(
      reading => "{if reading.value.is_whole { "whole" } else { "real" }} literals of radix {reading.value.radix}"
    )
}

// Returns a number in each shape, whether or not the base allows it.
fn numbers_in(base: Base) -> List<Text> {
  shapes: List<Text> = ["1", "01", "1.0", "1{base.exponent.markers.first_bytes(1)}0"]
  base.prefixes.flat_map(prefix => shapes.map(shape => prefix + shape))
}

fn is_read(syntax: Syntax, base: Base, number: Str, suffix: Suffix) -> Bool {
  alone = Syntax { ..syntax, bases: [base], suffixes: [suffix] }
  readings(alone, number + suffix.text).any(reading => reading.value.suffix == suffix.text)
}

// Says whether one base has a reading in each list.
fn has_rival(ours: [Reading], theirs: [Reading]) -> Bool {
  ours.any(one => theirs.any(other => one.base == other.base and one.prefix == other.prefix))
}

fn readings_of_heads(syntax: Syntax, text: Str) -> List<Reading> {
  var found = List<Reading>()
  for size in 1..=text.size { found.append(readings(syntax, text.first_bytes(size))) }
  found
}

test "the audit refuses a declaration only for collisions that the model confirms" (seed: Int) {
  var rng = random.new(seed)
  for _ in 0..50 {
    syntax = random_syntax(edit rng)
    flaws = audit(syntax)
    for flaw in flaws { expect is_real(syntax, flaw) }

    _ = Scanner.new(syntax) catch e {
      expect not flaws.is_empty() and e == FlawedSyntax { flaws }
      continue
    }

    expect flaws.is_empty()
  }
}

test "the drawn declarations include sound ones, and each kind of collision alone" {
  var rng = random.new(0), kinds = Set<FlawKind>(), sound = 0
  for _ in 0..2000 {
    match audit(random_syntax(edit rng)) {
      [] => sound += 1
      [flaw] => kinds.add(flaw.kind)
      else => {}
    }
  }

  expect kinds.size == 10 and sound >= 100
}
