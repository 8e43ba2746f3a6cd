// The scanner, which turns the text of a literal into its value.

part of numlit

// Reads the literals of one language. It keeps nothing from one call to the next.
pub type Scanner {
  // The longest prefix comes first, so the first one that matches is the right one.
  notations: List<Notation>,
}
  claim every notation in @notations { notation.is_sound() }
  claim every notation in @notations {
    notation.has_sound_lists() and notation.has_no_rival_lists()
  }
  claim are_apart(@notations)
  claim every one in @notations {
    every other in @notations { one.separators == other.separators }
  }
  claim every i, later in @notations {
    every j in 0..i { @notations[j].prefix.size >= later.prefix.size }
  }

// All the rules for the literals that begin with one prefix.
type Notation {
  prefix: Text,
  base: Base,
  separators: Separators,
  points: Points,
  leading_zeros: LeadingZeros,
  // Only those that apply to this base.
  suffixes: List<Suffix>,
  unsuffixed: List<Unsuffixed>,
  // If no base has fractions, then no point is ever part of a literal.
  language_has_fractions: Bool,
} where language_has_fractions or not base.fractions

// Makes a scanner, if the declaration passes its audit.
pub fn Scanner.new(syntax: Syntax) -> Scanner fails FlawedSyntax {
  claim if succeeds { syntax.has_notations(result.notations) }

  flaws = audit(syntax)
  if not flaws.is_empty() { fail FlawedSyntax { flaws } }
  Scanner { notations: notations_of(syntax).sorted_by(notation => -notation.prefix.size) }
}

fn Notation.suffix_spelled(self, text: [u8]) -> read Suffix? {
  @suffixes.first_where(suffix => suffix.text.bytes == text)
}

// Returns the suffix that's written in a literal's tail. If several have that spelling, it's the
// one that may follow this number, or else the first.
fn Notation.suffix_in(self, source: [u8], layout: Layout) -> read Suffix? {
  require layout.end <= source.size

  tail = source[layout.exponent_end..layout.end]
  if tail.is_empty() { return none }

  form = layout.form(source)
  @suffixes.first_where(suffix => suffix.text.bytes == tail and @may_follow(suffix, form))
    else @suffix_spelled(tail)
}

fn notations_of(syntax: Syntax) -> List<Notation> {
  claim syntax.has_notations(result)

  language_has_fractions = syntax.bases.any(base => base.fractions)
  var notations = List<Notation>()
  for base in syntax.bases {
    for prefix in base.prefixes {
      is_plain_decimal = prefix.is_empty() and base.radix == 10
      leading_zeros: LeadingZeros = if is_plain_decimal { syntax.leading_zeros } else { :allowed }
      notations.push(Notation {
        prefix,
        base,
        separators: syntax.separators,
        points: syntax.points,
        leading_zeros,
        suffixes: syntax.suffixes.filter(suffix => suffix.applies_to(base, leading_zeros)),
        unsuffixed: syntax.unsuffixed,
        language_has_fractions,
      })
    }
  }

  notations
}

// Reads the literal that starts at the byte offset `at`, or returns none if none starts there.
//
// A sign is never read. If your parser has found that a minus negates the literal, pass `negated`,
// so that -128i8 is accepted and -1u8 isn't.
pub fn Scanner.scan(self, source: Str, at: Size, negated: Bool = false) -> Literal?
    fails ScanError {
  require at <= source.size

  claim terminates

  // A value or an error covers the whole literal.
  claim if succeeds and result is some(literal) {
    literal.start == at and literal.is_negative == negated
  }

  claim if succeeds { result?.end == @find_end(source, at) }
  claim if fails ScanError(error) { error.start == at and error.end == @find_end(source, at) }
  claim if fails ScanError(error) { error.start <= error.at <= error.end }

  claim if succeeds and result is some(literal) {
    every digit in literal.digits.bytes { digit_of(digit) < literal.radix }
  }

  claim if succeeds and result is some(literal) and literal.is_whole() {
    literal.scale.value() == 0 and is_in_range(literal.whole_value(), literal.number_type)
  }

  claim if succeeds and result is some(literal) { literal.fits(literal.number_type) }

  // An accepted literal is spelled correctly, has exactly the digits and scale written, and has the
  // first type in its list that it fits.
  claim if succeeds and result is some(literal) {
    any reading: Reading {
      @allows(source, at, reading) and reading.gives_typed(source, literal)
    }
  }

  // A literal that's spelled correctly is refused exactly when it fits none of its types, and then
  // the problem is the last one's.
  claim every reading: Reading {
    if @allows(source, at, reading) and reading.layout.end == @find_end(source, at) {
      if reading.number_type(source, negated) is some(first) {
        succeeds
          and result is some(literal)
          and reading.gives(source, literal)
          and literal.number_type == first
      } else {
        fails ScanError(error) and error.problem == reading.last_refusal(source, negated)
      }
    }
  } by {
    @finds(source, at, reading)
  }

  // No other literal is said not to fit.
  claim if fails ScanError(error) and error.problem.is_misfit() {
    any reading: Reading {
      @allows(source, at, reading)
        and reading.layout.end == @find_end(source, at)
        and reading.number_type(source, negated) is none
    }
  }

  notation = try @notation_at(source, at)
  layout = notation.layout(source, at)
  suffix = notation.suffix_in(source, layout)
  var literal = notation.read(source, layout, suffix, negated)

  spec found = notation.reading_of(source, layout)
  prove @allows(source, at, found)
  proof found.gives_number(source, literal)
  prove found.listed_types(source)
    == notation.listed_types(suffix, literal.is_whole(), literal.radix)
  prove every reading: Reading {
    if @allows(source, at, reading) and reading.layout.end == layout.end { reading == found }
  } by {
    @finds(source, at, reading)
  }

  literal.number_type = notation.type_of(literal, suffix)
  prove found.gives_typed(source, literal)
  literal
}

// Returns the offset where the literal that starts at `at` ends, whether or not it's valid, or none
// if none starts there. A lexer can use this, and leave `scan` to the parser.
pub fn Scanner.find_end(self, source: Str, at: Size) -> Size? {
  require at <= source.size

  claim terminates
  claim never panics

  // A literal is never empty, and is never cut off before a letter, a digit or an underscore.
  claim if result is some(end) { at < end <= source.size and is_word_boundary(source, end) }

  // Nor is it cut off before a combining mark of any kind.
  claim if result is some(end) { not is_mark_at(source, end) }

  // Nor is it cut off before a point and a digit, if the language has fractions.
  claim if result is some(end)
      and every notation in @notations { notation.language_has_fractions } {
    not (byte_at(source, end) == '.' and is_any_digit_at(source, end + 1))
  }

  // If it has no members either, nor is it cut off before a point and a name.
  claim if result is some(end) and every notation in @notations {
    notation.language_has_fractions and not notation.points.members
  } {
    not (byte_at(source, end) == '.' and word_character_size(source, end + 1) is not none)
  }

  // Even one that's wrong never takes a space or a line break, so an error can't hide later code.
  claim if result is some(end) { has_no_space(source, at, end) }

  // Even one that's wrong never swallows a range or a member.
  claim if result is some(end) {
    any notation in @notations {
      is_written_at(source, at, notation.prefix)
        and every inside in at..end { not notation.starts_range_or_member(source, inside) }
    }
  }

  claim every reading: Reading {
    if @allows(source, at, reading) { result is not none }
  } by {
    reading.starts(source)
  }

  // A literal that's spelled correctly ends before a space, an operator, a range or a member.
  claim every reading: Reading {
    if @allows(source, at, reading) and @is_plain_end(source, reading) {
      result == reading.layout.end
    }
  } by {
    @finds(source, at, reading)
  }

  notation = try @notation_at(source, at)
  notation.layout(source, at).end
}

fn Scanner.notation_at(self, source: [u8], at: Size) -> read Notation? {
  require at <= source.size

  @notations.first_where(notation => notation.starts_at(source, at))
}

// Reads a literal, and leaves it unsized.
fn Notation.read(
  self,
  source: [u8],
  layout: Layout,
  suffix: read Suffix?,
  is_negative: Bool,
) -> Literal fails ScanError {
  require layout.end <= source.size
  proved require suffix == @suffix_in(source, layout)

  claim if fails ScanError(error) { error.start == layout.start and error.end == layout.end }
  claim if fails ScanError(error) { error.start <= error.at <= error.end }
  claim if fails ScanError(error) { not error.problem.is_misfit() }
  claim if succeeds {
    result.start == layout.start
      and result.end == layout.end
      and result.digits.bytes == digits_of(source[layout.whole_start..layout.fraction_end])
      and is_exact_scale(
        result.scale.value(),
        result.scale_base,
        @base.radix,
        source[layout.whole_end..layout.fraction_end],
        source[layout.fraction_end..layout.exponent_end],
      )
  }

  claim if succeeds {
    every digit in result.digits.bytes { digit_of(digit) < result.radix }
  }

  claim if succeeds {
    result.scale_base == if @base.exponent.is_binary { 2 } else { @base.radix }
  }

  claim if succeeds and result.is_whole() { result.scale.value() == 0 }
  claim if succeeds and result.radix != @base.radix {
    @leading_zeros == :octal and result.radix == 8 and result.is_whole()
  }

  spec reading = @reading_of(source, layout)
  claim if succeeds { reading.gives(source, result) }
  claim if succeeds
      and @is_well_formed()
      and @is_shaped(source, layout)
      and @starts_at(source, layout.start) {
    reading.is_valid(source)
  }

  claim if @is_well_formed() and reading.is_valid(source) { succeeds }

  @check_spelling(source, layout, suffix)
  is_whole = layout.is_whole_with(suffix)
  Literal {
    start: layout.start,
    end: layout.end,
    is_negative,
    digits: digits_in(source[layout.whole_start..layout.fraction_end]),
    radix: @leading_zeros.radix_of(@base, layout.form(source), is_whole),
    scale_base: @base.scale_base(),
    scale: @base.scale(
      fraction: source[layout.whole_end..layout.fraction_end],
      exponent: source[layout.fraction_end..layout.exponent_end],
    ),
    number_type: if is_whole { :whole } else { :real },
    suffix: suffix?.text else "",
  }
}

fn Base.scale_base(self) -> Radix {
  if @exponent.is_binary { 2 } else { @radix }
}

// Takes the two parts as they're written, with their point, marker and sign.
fn Base.scale(self, fraction: [u8], exponent: [u8]) -> big.Integer {
  claim is_exact_scale(result.value(), @scale_base(), @radix, fraction, exponent)

  step = @scale_step() else panic("the audit refuses this base")
  exponent_value(exponent).sub_int(step * fraction.count(is_alphanumeric))
}

// Returns how much each digit after the point lowers the scale, or none if the radix isn't a power
// of the scale's base.
fn Base.scale_step(self) -> Int? {
  claim if result is some(step) { 1 <= step <= 5 and big.power(@scale_base(), step) == @radix }

  if not @exponent.is_binary { return 1 }

  match @radix {
    2 => 1
    4 => 2
    8 => 3
    16 => 4
    32 => 5
    else => none
  }
}

fn exponent_value(exponent: [u8]) -> big.Integer {
  claim result.value() == exponent_of(exponent)

  if exponent.is_empty() { return big.Integer.from_int(0) }

  magnitude = number_of(digits_in(exponent[1..]), 10)
  big.Integer.from_sign_and_magnitude(exponent.get(1) == '-', magnitude)
}
