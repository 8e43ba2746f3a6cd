// The scanner's public calls. A scan picks a notation by its prefix, divides the text into parts
// (layout.stet), checks and reads those (problems.stet and reader.stet), and then chooses a type
// (types.stet).

part of numlit

// Reads the literals of one language. It keeps nothing from one call to the next.
pub type Scanner {
  // The longest prefix comes first, so the first one that matches is the right one.
  notations: List<Notation>,
}
  claim every notation in @notations { notation.is_sound() }
  claim every notation in @notations {
    notation.has_sound_lists() and notation.has_no_rival_lists()
  }
  claim are_apart(@notations)
  claim every one in @notations {
    every other in @notations { one.separators == other.separators }
  }
  claim every i, later in @notations {
    every j in 0..i { @notations[j].prefix.size >= later.prefix.size }
  }

// Makes a scanner, if the declaration passes its audit.
pub fn Scanner.new(syntax: Syntax) -> Scanner fails FlawedSyntax {
  claim if succeeds { syntax.has_notations(result.notations) }

  flaws = audit(syntax)
  if not flaws.is_empty() { fail FlawedSyntax { flaws } }
  Scanner { notations: notations_of(syntax).sorted_by(notation => -notation.prefix.size) }
}

// Reads the literal that starts at the byte offset `at`, or returns none if none starts there.
//
// A sign is never read. If your parser has found that a minus negates the literal, pass `negated`,
// so that -128i8 is accepted and -1u8 isn't.
pub fn Scanner.scan(self, source: Str, at: Size, negated: Bool = false) -> Literal?
    fails ScanError {
  require at <= source.size

  claim terminates

  // A value or an error covers the whole literal.
  claim if succeeds and result is some(literal) {
    literal.start == at and literal.is_negative == negated
  }

  claim if succeeds { result?.end == @find_end(source, at) }
  claim if fails ScanError(error) { error.start == at and error.end == @find_end(source, at) }
  claim if fails ScanError(error) { error.start <= error.at <= error.end }

  claim if succeeds and result is some(literal) {
    every digit in literal.digits.bytes { digit_of(digit) < literal.radix }
  }

  claim if succeeds and result is some(literal) and literal.is_whole() {
    literal.scale.value() == 0 and is_in_range(literal.whole_value(), literal.number_type)
  }

  claim if succeeds and result is some(literal) { literal.fits(literal.number_type) }

  // An accepted literal is spelled correctly, has exactly the digits and scale written, and has the
  // first type in its list that it fits.
  claim if succeeds and result is some(literal) {
    any reading: Reading {
      @allows(source, at, reading) and reading.gives_typed(source, literal)
    }
  }

  // A literal that's spelled correctly is refused exactly when it fits none of its types, and then
  // the problem is the last one's.
  claim every reading: Reading {
    if @allows(source, at, reading) and reading.layout.end == @find_end(source, at) {
      if reading.number_type(source, negated) is some(first) {
        succeeds
          and result is some(literal)
          and reading.gives(source, literal)
          and literal.number_type == first
      } else {
        fails ScanError(error) and error.problem == reading.last_refusal(source, negated)
      }
    }
  } by {
    @finds(source, at, reading)
  }

  // No other literal is said not to fit.
  claim if fails ScanError(error) and error.problem.is_misfit() {
    any reading: Reading {
      @allows(source, at, reading)
        and reading.layout.end == @find_end(source, at)
        and reading.number_type(source, negated) is none
    }
  }

  notation = try @notation_at(source, at)
  layout = notation.layout(source, at)
  suffix = notation.suffix_in(source, layout)
  var literal = notation.read(source, layout, suffix, negated)

  spec found = notation.reading_of(source, layout)
  prove @allows(source, at, found)
  proof found.gives_number(source, literal)
  prove found.listed_types(source)
    == notation.listed_types(suffix, literal.is_whole(), literal.radix)
  prove every reading: Reading {
    if @allows(source, at, reading) and reading.layout.end == layout.end { reading == found }
  } by {
    @finds(source, at, reading)
  }

  literal.number_type = notation.type_of(literal, suffix)
  prove found.gives_typed(source, literal)
  literal
}

// Returns the offset where the literal that starts at `at` ends, whether or not it's valid, or none
// if none starts there. A lexer can use this, and leave `scan` to the parser.
pub fn Scanner.find_end(self, source: Str, at: Size) -> Size? {
  require at <= source.size

  claim terminates
  claim never panics

  // A literal is never empty, and is never cut off before a letter, a digit or an underscore.
  claim if result is some(end) { at < end <= source.size and is_word_boundary(source, end) }

  // Nor is it cut off before a combining mark of any kind.
  claim if result is some(end) { not is_mark_at(source, end) }

  // Nor is it cut off before a point and a digit, if the language has fractions.
  claim if result is some(end)
      and every notation in @notations { notation.language_has_fractions } {
    not (byte_at(source, end) == '.' and is_any_digit_at(source, end + 1))
  }

  // If it has no members either, nor is it cut off before a point and a name.
  claim if result is some(end) and every notation in @notations {
    notation.language_has_fractions and not notation.points.members
  } {
    not (byte_at(source, end) == '.' and word_character_size(source, end + 1) is not none)
  }

  // Even one that's wrong never takes a space or a line break, so an error can't hide later code.
  claim if result is some(end) { has_no_space(source, at, end) }

  // Even one that's wrong never swallows a range or a member.
  claim if result is some(end) {
    any notation in @notations {
      is_written_at(source, at, notation.prefix)
        and every inside in at..end { not notation.starts_range_or_member(source, inside) }
    }
  }

  claim every reading: Reading {
    if @allows(source, at, reading) { result is not none }
  } by {
    reading.starts(source)
  }

  // A literal that's spelled correctly ends before a space, an operator, a range or a member.
  claim every reading: Reading {
    if @allows(source, at, reading) and @is_plain_end(source, reading) {
      result == reading.layout.end
    }
  } by {
    @finds(source, at, reading)
  }

  notation = try @notation_at(source, at)
  notation.layout(source, at).end
}

fn Scanner.notation_at(self, source: [u8], at: Size) -> read Notation? {
  require at <= source.size

  @notations.first_where(notation => notation.starts_at(source, at))
}
