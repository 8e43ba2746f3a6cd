// Compares the scanner with the model of the grammar, on declarations that pass their audit.

import numlit { Scanner, Syntax }
import random
import ./draws { flip, pick, random_lead, random_sound_syntax, random_source }
import ./helpers { error_in }
import ./model { lists_for, readings, value_of }

// Says whether the text that follows a literal plainly ends it.
fn is_detached(syntax: Syntax, literal: Str, rest: Str) -> Bool {
  if rest is "" | " " | "+1" | "×2" | "🙂" { return true }
  if literal.ends_with(".") { return false }
  rest == "..1" or (syntax.points.members and rest is ".max" | ".abs" | ".élan")
}

test "the scanner ends a literal where the model does" (seed: Int) {
  var rng = random.new(seed)
  syntax = random_sound_syntax(edit rng)
  scanner = Scanner.new(syntax)

  for _ in 0..200 {
    lead = random_lead(edit rng)
    source = random_source(edit rng, syntax)
    taken = (scanner.find_end(lead + source, lead.size) else lead.size) - lead.size

    // No text has two readings, and the scanner never stops short of one, or runs past a clean end.
    for size in 1..=source.size {
      literal = source.slice(0, size) else continue
      count = readings(syntax, literal).size
      expect count <= 1
      if count == 0 { continue }
      if is_detached(syntax, literal, source[size..]) { expect taken == size }
      if not literal.ends_with(".") { expect taken >= size }
    }

    // A letter or a digit of any script is attached.
    if taken > 0 { expect source[taken..] is not "é" | "٢" | "z" }

    // So are a point and a name, if they can't be a member and the language has fractions.
    if taken > 0 and not syntax.points.members and syntax.bases.any(base => base.fractions) {
      expect source[taken..] is not ".max" | ".abs" | ".élan"
    }
  }
}

test "the scanner accepts what the model does, and gives the same value" (seed: Int) {
  var rng = random.new(seed)
  syntax = random_sound_syntax(edit rng)
  scanner = Scanner.new(syntax)

  for _ in 0..400 {
    lead = random_lead(edit rng)
    source = lead + random_source(edit rng, syntax)
    start = lead.size
    negated = flip(edit rng)
    end = scanner.find_end(source, start) else start

    expected = readings(syntax, source[start..end]).first()
    if expected?.value is some(value) and value.suffix == "" {
      expect lists_for(syntax, value).size <= 1
    }

    found = scanner.scan(source, start, negated) catch e {
      expect e.start == start and e.end == end and start <= e.at <= end
      if expected is none {
        expect e.problem is not :out_of_range | :too_small | :inexact
      } else {
        expect expected?.outcome(negated) == :refused(e.problem)
      }

      continue
    }

    expect expected?.value == found.map(value_of)
    if found is some(literal) {
      expect expected?.outcome(negated) == :typed(literal.number_type)
      expect literal.start == start and literal.end == end and literal.is_negative == negated
    }
  }
}

test "taking the separators out of a literal doesn't change its value" (seed: Int) {
  var rng = random.new(seed)
  syntax = random_sound_syntax(edit rng)
  scanner = Scanner.new(syntax)

  for _ in 0..200 {
    source = random_source(edit rng, syntax)
    negated = flip(edit rng)
    found = scanner.scan(source, 0, negated) catch _ { continue }
    literal = found else continue

    var plain = ""
    for character in source[..literal.end - literal.suffix.size].chars {
      if not syntax.separators.characters.chars.has(character) { plain.push_char(character) }
    }

    plain.add(literal.suffix)
    same = scanner.scan(plain, 0, negated) else panic("there's still a literal")
    expect same.end == plain.size and value_of(same) == value_of(literal)
    expect same.number_type == literal.number_type
  }
}

test "a separator may be put before an exponent's digits just if that's declared" (seed: Int) {
  var rng = random.new(seed)
  syntax = random_sound_syntax(edit rng)
  scanner = Scanner.new(syntax)

  for _ in 0..200 {
    source = random_source(edit rng, syntax)
    negated = flip(edit rng)
    found = scanner.scan(source, 0, negated) catch _ { continue }
    literal = found else continue
    reading = readings(syntax, source[..literal.end])[0]
    if not reading.has_exponent { continue }

    markers_and_signs = "{reading.base.exponent.markers}+-"
    number = source.bytes[..literal.end - literal.suffix.size]
    last = number.find_last_where(byte => markers_and_signs.bytes.has(byte))
    gap = 1 + (last else panic("there's an exponent"))
    if not source[gap].is_digit() { continue }

    for separator in syntax.separators.characters.chars {
      separated = "{source[..gap]}{separator}{source[gap..]}"
      same = scanner.scan(separated, 0, negated) catch _ { none }
      if syntax.separators.before_exponent_digits {
        expect same?.end == literal.end + 1 and same.map(value_of) == value_of(literal)
        expect same?.number_type == literal.number_type
      } else if same is some(other) {
        // The separator can only be in a suffix or a member.
        expect other.end - other.suffix.size < gap
      }
    }
  }
}

test "separators before an exponent's sign give one error over all of the text" (seed: Int) {
  var rng = random.new(seed)
  syntax = random_sound_syntax(edit rng)
  scanner = Scanner.new(syntax)
  separators = syntax.separators.characters.char_list()
  if separators.is_empty() { return }

  for _ in 0..400 {
    lead = random_lead(edit rng)
    source = random_source(edit rng, syntax)
    text = source[..scanner.find_end(source, 0) else continue]
    sign = text.find_in(ascii_set("+-")) else continue
    if text.get(sign + 1) is not some('0'..='9') { continue }

    var run = ""
    for _ in 0..=rng.below(3) { run.push_char(pick(edit rng, separators)) }
    head = "{text[..sign]}{run}"
    damaged = "{head}{text[sign..]}"

    // The marker may now be in a member, as in 0x1.ap_+3, or in a suffix, as in 1e_+5.
    if syntax.points.members and head.cut('.').1?.get(0)?.is_letter() == true { continue }
    if syntax.suffixes.any(suffix => head[sign - 1..].starts_with(suffix.text)) { continue }

    error = error_in(scanner, "{lead}{damaged} ", lead.size)
    expect error.end == lead.size + damaged.size
    if not readings(syntax, text).is_empty() {
      expect error.problem == :misplaced_separator and error.at == lead.size + sign
    }
  }
}

test "a point after a suffix is blamed just if a correct literal comes before it" (seed: Int) {
  var rng = random.new(seed)
  syntax = random_sound_syntax(edit rng)
  scanner = Scanner.new(syntax)
  if not syntax.bases.any(base => base.fractions) { return }

  for _ in 0..400 {
    lead = random_lead(edit rng)
    source = random_source(edit rng, syntax)
    head = source[..scanner.find_end(source, 0) else continue]
    reading = readings(syntax, head).first()
    has_suffix = if reading is some(correct) {
      correct.value.suffix != ""
    } else {
      // These letters can't be digits, so the point can't start a fraction.
      head.ends_with("ι2") or head.ends_with("µs")
    }

    if not has_suffix { continue }

    // Before a leading point, $1p would be a prefix.
    if syntax.bases.any(base => base.prefixes.has(head)) { continue }

    damaged = head + pick(edit rng, [".0", ".9.1", ".5u8", ".５"])
    error = error_in(scanner, "{lead}{damaged} ", lead.size)
    expect error.end == lead.size + damaged.size
    expect (error.problem == :misplaced_point and error.at == lead.size + head.size)
      == (reading is not none)
  }
}
