// The grammar that the scanner is proved to follow. It says what a literal is, and not how to find
// one. None of this is compiled.

part of numlit

// One way to take some source text for a literal: by these rules, and divided like this.
spec data Reading { notation: Notation, layout: Layout, suffix: Suffix? }

spec fn Scanner.allows(self, source: [u8], at: Int, reading: Reading) -> Bool {
  @notations.has(reading.notation) and reading.layout.start == at and reading.is_valid(source)
}

// Whether it's spelled correctly. It may still fit none of its types.
spec fn Reading.is_valid(self, source: [u8]) -> Bool {
  opaque

  claim if result { @layout.end <= source.size }

  @layout.end <= source.size
    and @has_valid_prefix(source)
    and @has_valid_whole(source)
    and @has_valid_fraction(source)
    and @has_valid_exponent(source)
    and @has_valid_suffix(source)
    and @notation.allows_zeros(source, @layout, @is_whole())
}

spec fn Reading.has_valid_prefix(self, source: [u8]) -> Bool {
  Layout { start, whole_start, .. } = @layout
  first = if byte_at(source, start) == '.' { start + 1 } else { start }
  whole_start == start + @notation.prefix.size
    and is_written_at(source, start, @notation.prefix)
    and (@notation.prefix.size > 0 or digit_at(source, first) < 10)
}

spec fn Reading.has_valid_whole(self, source: [u8]) -> Bool {
  Layout { whole_start, whole_end, fraction_end, .. } = @layout
  if whole_start == whole_end {
    return @notation.points.leading and whole_end + 1 < fraction_end
  }

  @is_number(source, whole_start, whole_end, @notation.base.radix)
}

spec fn Reading.has_valid_fraction(self, source: [u8]) -> Bool {
  Layout { whole_end, fraction_end, exponent_end, end, .. } = @layout
  Notation { base, points, .. } = @notation
  if whole_end == fraction_end { return true }

  byte_at(source, whole_end) == '.'
    and base.fractions
    and (fraction_end < exponent_end or not base.exponent.is_required)
    and if whole_end + 1 == fraction_end {
      points.trailing and (fraction_end == end or not points.members)
    } else {
      @is_number(source, whole_end + 1, fraction_end, base.radix)
    }
}

spec fn Reading.has_valid_exponent(self, source: [u8]) -> Bool {
  Layout { fraction_end, exponent_end, .. } = @layout
  if fraction_end == exponent_end { return true }

  first = fraction_end + if byte_at(source, fraction_end + 1) is '+' | '-' { 2 } else { 1 }
  @notation.is_marker(byte_at(source, fraction_end)) and @is_number(source, first, exponent_end, 10)
}

spec fn Reading.has_valid_suffix(self, source: [u8]) -> Bool {
  Layout { whole_end, exponent_end, end, .. } = @layout
  suffix = @suffix else return exponent_end == end
  @notation.suffixes.has(suffix)
    and end == exponent_end + suffix.text.size
    and is_written_at(source, exponent_end, suffix.text)
    and (suffix.radixes.size == 0 or suffix.radixes.has(@radix(source)))
    and if whole_end < exponent_end { not @is_whole() } else { not suffix.only_on_reals }
}

spec fn Notation.allows_zeros(self, source: [u8], layout: Layout, is_whole: Bool) -> Bool {
  if not layout.has_leading_zero(source) { return true }

  match @leading_zeros {
    :allowed => true
    :refused => false
    :refused_if_whole => not (is_whole and layout.has_whole_digit_in(source, 1, 9))
    :octal => not (is_whole and layout.has_whole_digit_in(source, 8, 35))
  }
}

// Whether this part has a digit, and nothing else but separators in the places that are allowed.
spec fn Reading.is_number(self, source: [u8], from: Int, to: Int, radix: Int) -> Bool {
  (any at in from..to { digit_at(source, at) < radix }) and every at in from..to {
    digit_at(source, at) < radix or @may_separate(source, from, to, at)
  }
}

spec fn Reading.may_separate(self, source: [u8], from: Int, to: Int, at: Int) -> Bool {
  @notation.is_separator(byte_at(source, at))
    and @notation.is_separator_place(source, @layout, from, to, at)
}

spec fn Notation.is_separator_place(
  self,
  source: [u8],
  layout: Layout,
  from: Int,
  to: Int,
  at: Int,
) -> Bool {
  rules = @separators
  is_before_suffix = to == layout.exponent_end and to < layout.end
  is_exponent = layout.fraction_end < from
  (at > from
      or (rules.after_prefix and from == layout.whole_start)
      or (rules.before_exponent_digits and is_exponent))
    and (at < to - 1 or rules.trailing or (rules.before_suffix and is_before_suffix))
    and (at == from or rules.repeated or not @is_separator(byte_at(source, at - 1)))
}

spec fn Layout.has_leading_zero(self, source: [u8]) -> Bool {
  byte_at(source, @whole_start) == '0'
    and any at in @whole_start + 1..@whole_end { digit_at(source, at) < 36 }
}

spec fn Layout.has_whole_digit_in(self, source: [u8], low: Int, high: Int) -> Bool {
  any at in @whole_start..@whole_end { low <= digit_at(source, at) <= high }
}

spec fn Reading.is_whole(self) -> Bool {
  @suffix?.is_whole() else (@layout.whole_end == @layout.exponent_end)
}

spec fn Reading.radix(self, source: [u8]) -> Radix {
  is_octal = @notation.leading_zeros == :octal and @is_whole() and @layout.has_leading_zero(source)
  if is_octal { 8 } else { @notation.base.radix }
}

spec fn Reading.number(self, source: [u8], negated: Bool) -> Number {
  opaque

  require @layout.end <= source.size

  Layout { whole_start, whole_end, fraction_end, exponent_end, .. } = @layout
  Base { radix, exponent, .. } = @notation.base
  step = if exponent.is_binary { big.bit_size(radix) - 1 } else { 1 }
  places = digits_of(source[whole_end..fraction_end]).size
  Number {
    is_negative: negated,
    is_whole: @is_whole(),
    significand: value_of_digits(digits_of(source[whole_start..fraction_end]), @radix(source)),
    base: if exponent.is_binary { 2 } else { radix },
    scale: exponent_of(source[fraction_end..exponent_end]) - step * places,
  }
}

spec fn Suffix.listed_types(self) -> [NumberType] {
  if @number_type is some(only) { [only] } else { @number_types }
}

spec fn Unsuffixed.is_for(self, is_whole: Bool, radix: Radix) -> Bool {
  (@kind == :whole) == is_whole and (@radixes.size == 0 or @radixes.has(radix))
}

spec fn Reading.listed_types(self, source: [u8]) -> [NumberType] {
  @notation.listed_types(@suffix, @is_whole(), @radix(source))
}

spec fn Notation.listed_types(self, suffix: Suffix?, is_whole: Bool, radix: Radix) -> [NumberType] {
  if suffix is some(found) { return found.listed_types() }
  if @unsuffixed.first_where(list => list.is_for(is_whole, radix)) is some(list) {
    return list.number_types
  }

  if is_whole { [:whole] } else { [:real] }
}

// The first type in its list that takes it, or none if it's refused.
spec fn Reading.number_type(self, source: [u8], negated: Bool) -> NumberType? {
  require @layout.end <= source.size

  @number(source, negated).first_fit(@listed_types(source))
}

spec fn Reading.last_refusal(self, source: [u8], negated: Bool) -> Problem? {
  require @layout.end <= source.size

  @number(source, negated).last_refusal(@listed_types(source))
}

// Whether a literal has exactly what's written.
spec fn Reading.gives(self, source: [u8], literal: Literal) -> Bool {
  Layout { start, whole_start, whole_end, fraction_end, exponent_end, end } = @layout
  base = @notation.base
  literal.start == start
    and literal.end == end <= source.size
    and literal.digits.bytes == digits_of(source[whole_start..fraction_end])
    and literal.radix == @radix(source)
    and literal.scale_base == (if base.exponent.is_binary { 2 } else { base.radix })
    and is_exact_scale(
      literal.scale.value(),
      literal.scale_base,
      base.radix,
      source[whole_end..fraction_end],
      source[fraction_end..exponent_end],
    )
    and literal.is_whole() == @is_whole()
    and literal.suffix.bytes == source[exponent_end..end]
}

spec fn Reading.gives_typed(self, source: [u8], literal: Literal) -> Bool {
  @gives(source, literal) and @number_type(source, literal.is_negative) == literal.number_type
}

spec fn Notation.starts_exponent(self, source: [u8], at: Int) -> Bool {
  @is_marker(byte_at(source, at))
    and (byte_at(source, at + 1) is '+' | '-'
      or digit_at(source, @first_exponent_digit(source, at + 1)) < 10)
}

// Where an exponent's first digit has to be, if its marker and sign end at this offset.
spec fn Notation.first_exponent_digit(self, source: [u8], from: Int) -> Int {
  may_skip = @separators.before_exponent_digits and 0 <= from <= source.size
  if may_skip { @after_separators(source, from) } else { from }
}

spec fn Notation.after_separators(self, source: [u8], from: Int) -> Int {
  require 0 <= from <= source.size
  decreases source.size - from
  claim from <= result <= source.size
    and (result == source.size or not @is_separator(source[result]))
  claim every at in from..result { @is_separator(byte_at(source, at)) }

  if from < source.size and @is_separator(source[from]) {
    @after_separators(source, from + 1)
  } else {
    from
  }
}

// Whether what follows plainly ends the literal, as a space, an operator, a range or a member does.
spec fn Reading.is_detached(self, source: [u8]) -> Bool {
  end = @layout.end
  if word_character_size(source, end) is not none { return false }
  if @notation.is_separator(byte_at(source, end)) { return false }
  if byte_at(source, end) != '.' or not @notation.language_has_fractions { return true }

  // The 1. of 1..5 is spelled correctly, but its point is the range's.
  ends_in_point = @layout.whole_end + 1 == @layout.fraction_end == end
  not ends_in_point and @notation.starts_range_or_member(source, end)
}

spec fn Notation.starts_range_or_member(self, source: [u8], at: Size) -> Bool {
  byte_at(source, at) == '.' and (byte_at(source, at + 1) == '.' or @starts_member(source, at + 1))
}

// Whether a name after a point is a member, and not digits with an exponent as in 0x1.ap3.
spec fn Notation.starts_member(self, source: [u8], from: Int) -> Bool {
  @points.members
    and word_character_size(source, from) is not none
    and not is_any_digit_at(source, from)
    and not @starts_like_fraction(source, from)
}

spec fn Notation.starts_like_fraction(self, source: [u8], from: Int) -> Bool {
  @base.fractions and digit_at(source, from) < @base.radix and any to in from..source.size {
    @is_run(source, from, to, @base.radix)
      and @starts_exponent(source, to)
      and if byte_at(source, to + 1) is '+' | '-' {
        is_any_digit_at(source, @first_exponent_digit(source, to + 2))
      }
  }
}

// Whether the literal and what follows it spell this prefix, as 8 and # spell 8#.
spec fn Reading.runs_into(self, source: [u8], prefix: [u8]) -> Bool {
  after = @layout.start + prefix.size
  is_written_at(source, @layout.start, prefix)
    and (after > @layout.end or (after == @layout.end and byte_at(source, after) == '.'))
}

spec fn Scanner.is_plain_end(self, source: [u8], reading: Reading) -> Bool {
  reading.is_detached(source)
    and every other in @notations { not reading.runs_into(source, other.prefix) }
}
