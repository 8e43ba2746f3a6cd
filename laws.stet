// Rules that are about more than one call. None of this is compiled.

part of numlit

// An accepted literal is still accepted with its separators taken out, and has the same value.
pub proof fn separators_never_change_a_value(
  syntax: Syntax,
  source: Str,
  at: Size,
  negated: Bool,
  plain: Str,
) {
  require at <= source.size

  claim if Scanner.new(syntax) returns scanner
      and scanner.scan(source, at, negated) returns some(literal)
      and plain.bytes == literal.plain_text(source, syntax.separators) {
    not (scanner.scan(plain, 0, negated) fails)
  }

  claim if Scanner.new(syntax) returns scanner
      and scanner.scan(source, at, negated) returns some(literal)
      and plain.bytes == literal.plain_text(source, syntax.separators)
      and scanner.scan(plain, 0, negated) returns found {
    found is some(same) and same.end == plain.size and same.has_value_of(literal)
  }

  if Scanner.new(syntax) returns scanner
      and scanner.scan(source, at, negated) returns some(literal)
      and plain.bytes == literal.plain_text(source, syntax.separators) {
    prove every reading: Reading {
      if scanner.allows(source, at, reading) and reading.gives_typed(source, literal) {
        any other: Reading { scanner.respells(plain, other, literal) }
      }
    } by {
      scanner.reads_plain_text(source, reading, literal, plain)
    }
  }
}

// The literal as it's written, without its separators. An underscore in its suffix isn't one.
spec fn Literal.plain_text(self, source: [u8], separators: Separators) -> [u8] {
  require @start + @suffix.size <= @end <= source.size

  text = source[@start..@end]
  at = text.size - @suffix.size
  separators.taken_from(text[..at]) + text[at..]
}

spec fn Separators.taken_from(self, text: [u8]) -> [u8] {
  text.filter(byte => not @characters.bytes.has(byte))
}

spec fn Literal.has_value_of(self, other: Literal) -> Bool {
  @is_negative == other.is_negative
    and @digits == other.digits
    and @radix == other.radix
    and @scale_base == other.scale_base
    and @scale.value() == other.scale.value()
    and @number_type == other.number_type
    and @suffix == other.suffix
}

// If it's declared, any separator can be put before the first digit of an accepted literal's
// exponent. The new text is accepted too, and has the same value.
pub proof fn an_exponent_may_start_with_a_separator(
  syntax: Syntax,
  text: Str,
  negated: Bool,
  separated: Str,
  gap: Size,
) {
  require syntax.separators.before_exponent_digits
  require gap < separated.size, syntax.separators.characters.bytes.has(separated[gap])
  require separated.bytes.without(gap) == text.bytes

  claim if Scanner.new(syntax) returns scanner
      and scanner.has_first_exponent_digit_at(text, gap)
      and scanner.scan(text, 0, negated) returns some(_) {
    not (scanner.scan(separated, 0, negated) fails)
  }

  claim if Scanner.new(syntax) returns scanner
      and scanner.has_first_exponent_digit_at(text, gap)
      and scanner.scan(text, 0, negated) returns some(literal)
      and scanner.scan(separated, 0, negated) returns found {
    found is some(same) and same.end == separated.size and same.has_value_of(literal)
  }

  if Scanner.new(syntax) returns scanner and scanner.scan(text, 0, negated) returns some(literal) {
    prove every reading: Reading {
      if scanner.allows(text, 0, reading) and reading.has_first_exponent_digit_at(text, gap) {
        any other: Reading { scanner.respells(separated, other, literal) }
      }
    } by {
      scanner.ends_with_text(text, reading)
      prove reading.gives_typed(text, literal)
      reading.gains_separator(separated, gap)
      scanner.reads_the_same(text, reading, literal, separated, reading.with_longer_exponent())
    }
  }
}

// Whether the whole text is a literal, with a digit here just after its exponent's marker or sign.
spec fn Scanner.has_first_exponent_digit_at(self, text: [u8], at: Int) -> Bool {
  any reading: Reading {
    @allows(text, 0, reading) and reading.has_first_exponent_digit_at(text, at)
  }
}

spec fn Reading.has_first_exponent_digit_at(self, text: [u8], at: Int) -> Bool {
  marker = @layout.fraction_end
  @layout.end == text.size
    and @layout.has_exponent()
    and at == marker + (if byte_at(text, marker + 1) is '+' | '-' { 2 } else { 1 })
    and digit_at(text, at) < 10
}

// A literal only gets its type from a suffix that's declared for the radix that it's in.
pub proof fn a_suffix_keeps_to_its_radixes(syntax: Syntax, source: Str, at: Size, negated: Bool) {
  require at <= source.size

  claim if Scanner.new(syntax) returns scanner
      and scanner.scan(source, at, negated) returns some(literal)
      and literal.suffix.size > 0 {
    any suffix in syntax.suffixes { literal.follows_suffix(suffix) }
  }

  if Scanner.new(syntax) returns scanner
      and scanner.scan(source, at, negated) returns some(literal)
      and literal.suffix.size > 0 {
    prove every reading: Reading {
      if scanner.allows(source, at, reading) and reading.gives_typed(source, literal) {
        any suffix in syntax.suffixes { literal.follows_suffix(suffix) }
      }
    } by {
      reading.keeps_to_suffix(source, literal, syntax)
    }
  }
}

spec fn Literal.follows_suffix(self, suffix: Suffix) -> Bool {
  suffix.text == @suffix
    and @number().first_fit(suffix.listed_types()) == @number_type
    and (suffix.radixes.size == 0 or suffix.radixes.has(@radix))
}

// A literal with no suffix gets its type from whichever declared list covers it, or else is
// unsized.
pub proof fn a_list_keeps_to_its_literals(syntax: Syntax, source: Str, at: Size, negated: Bool) {
  require at <= source.size

  claim if Scanner.new(syntax) returns scanner
      and scanner.scan(source, at, negated) returns some(literal)
      and literal.suffix.size == 0 {
    literal.follows_lists(syntax.unsuffixed)
  }

  if Scanner.new(syntax) returns scanner
      and scanner.scan(source, at, negated) returns some(literal)
      and literal.suffix.size == 0 {
    prove every reading: Reading {
      if scanner.allows(source, at, reading) and reading.gives_typed(source, literal) {
        literal.follows_lists(syntax.unsuffixed)
      }
    } by {
      reading.keeps_to_list(source, literal)
    }
  }
}

spec fn Literal.follows_lists(self, lists: [Unsuffixed]) -> Bool {
  opaque

  (@number_type is :whole | :real or any list in lists { list.is_for(@is_whole(), @radix) })
    and every list in lists {
      if list.is_for(@is_whole(), @radix) { @number().first_fit(list.number_types) == @number_type }
    }
}

// If a declaration passes its audit, no text is a literal in two ways.
pub proof fn no_literal_has_two_readings(scanner: Scanner, source: Str, at: Size) {
  claim every one: Reading {
    every other: Reading {
      if scanner.allows(source, at, one)
          and scanner.allows(source, at, other)
          and one.layout.end == other.layout.end {
        one == other
      }
    }
  } by {
    scanner.reads_one_way(source, at, one, other)
  }
}

// find_end's claims are about any literal. These show that they cover the two plainest cases.
pub proof fn a_range_or_a_member_ends_a_literal(syntax: Syntax) {
  require any base in syntax.bases { base.prefixes.has("") }

  claim if Scanner.new(syntax) returns scanner { scanner.find_end("1..5", 0) == 1 }
  claim if syntax.points.members and Scanner.new(syntax) returns scanner {
    scanner.find_end("1.max", 0) == 1
  }
}

// A compiler can always emit a literal that fits a float, and an exact type never changes its
// value.
pub proof fn a_float_that_fits_has_bits(
  scanner: Scanner,
  source: Str,
  at: Size,
  negated: Bool,
  number_type: NumberType,
) {
  require at <= source.size

  claim if scanner.scan(source, at, negated) returns some(literal)
      and literal.fits(number_type) returns true
      and number_type.float_type() is some(float)
      and literal.float_bits(float.format) returns answer {
    answer is some(bits) and (float.strictness != :exact or bits.rounding == :exact)
  }
}
