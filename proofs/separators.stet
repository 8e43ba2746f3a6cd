// Shows that a literal stays valid, and keeps its value, as each of its separators is taken out, or
// as one is put before its exponent's first digit.

part of numlit

// All that a literal's value depends on in its text.
spec data Content { digits: List<u8>, radix: Int, places: Int, exponent: Int }

spec fn Reading.content(self, source: [u8]) -> Content {
  require @layout.end <= source.size

  Layout { whole_start, whole_end, fraction_end, exponent_end, .. } = @layout
  Content {
    digits: digits_of(source[whole_start..fraction_end]),
    radix: @radix(source),
    places: digits_of(source[whole_end..fraction_end]).size,
    exponent: exponent_of(source[fraction_end..exponent_end]),
  }
}

spec fn Reading.means_the_same(self, source: [u8], other: Reading, text: [u8]) -> Bool {
  @is_valid(source)
    and other.covers(text)
    and other.notation == @notation
    and other.suffix == @suffix
    and other.is_whole() == @is_whole()
    and other.content(text) == @content(source)
}

spec fn moved_back(offset: Size, gap: Size) -> Size {
  if gap < offset { offset - 1 } else { offset }
}

// The same reading, once the byte at this offset is taken out.
spec fn Reading.without(self, gap: Size) -> Reading {
  layout = Layout {
    start: moved_back(@layout.start, gap),
    whole_start: moved_back(@layout.whole_start, gap),
    whole_end: moved_back(@layout.whole_end, gap),
    fraction_end: moved_back(@layout.fraction_end, gap),
    exponent_end: moved_back(@layout.exponent_end, gap),
    end: moved_back(@layout.end, gap),
  }

  Reading { ..self, layout }
}

spec fn Reading.has_separator_at(self, text: [u8], gap: Size) -> Bool {
  @notation.is_sound()
    and @covers(text)
    and gap < @layout.exponent_end
    and @notation.is_separator(byte_at(text, gap))
}

proof fn digits_stay(text: [u8], gap: Size, from: Size, to: Size) {
  require gap < text.size, from <= to <= text.size, digit_at(text, gap) >= 36

  spec part = text.without(gap)[moved_back(from, gap)..moved_back(to, gap)]
  claim digits_of(part) == digits_of(text[from..to])
}

proof fn Reading.number_stays(self, text: [u8], gap: Size, from: Size, to: Size, radix: Radix) {
  require @has_separator_at(text, gap), @layout.whole_start <= from <= to <= @layout.exponent_end
  require @is_number(text, from, to, radix)

  spec short = text.without(gap)
  claim @without(gap).is_number(short, moved_back(from, gap), moved_back(to, gap), radix)
}

proof fn Reading.zeros_stay(self, text: [u8], gap: Size) {
  require @has_separator_at(text, gap), @notation.prefix.size == 0

  spec short = text.without(gap)
  spec layout = @without(gap).layout
  claim layout.has_leading_zero(short) == @layout.has_leading_zero(text)
  claim @notation.allows_zeros(short, layout, @is_whole())
}

proof fn Reading.exponent_stays(self, text: [u8], gap: Size) {
  require @has_separator_at(text, gap)

  spec short = text.without(gap)
  spec layout = @without(gap).layout
  claim @without(gap).has_valid_exponent(short)
  claim layout.has_exponent() == @layout.has_exponent()
  claim @without(gap).content(short).exponent == @content(text).exponent

  Layout { fraction_end, exponent_end, .. } = @layout
  if fraction_end == exponent_end { return }

  first = fraction_end + if byte_at(text, fraction_end + 1) is '+' | '-' { 2 } else { 1 }
  prove gap < fraction_end or gap >= first
  @number_stays(text, gap, first, exponent_end, 10)
  digits_stay(text, gap, fraction_end + 1, exponent_end)
}

proof fn Reading.loses_separator(self, text: [u8], gap: Size) {
  require @has_separator_at(text, gap)

  spec short = text.without(gap)
  claim @means_the_same(text, @without(gap), short)

  Layout { whole_start, whole_end, fraction_end, .. } = @layout
  radix = @notation.base.radix
  prove @without(gap).has_valid_prefix(short)
  @exponent_stays(text, gap)
  if whole_start < whole_end { @number_stays(text, gap, whole_start, whole_end, radix) }
  if whole_end + 1 < fraction_end { @number_stays(text, gap, whole_end + 1, fraction_end, radix) }
  prove @without(gap).is_whole() == @is_whole()
  prove @without(gap).has_valid_suffix(short)
  if @notation.prefix.size == 0 { @zeros_stay(text, gap) }
  digits_stay(text, gap, whole_start, fraction_end)
}

spec fn Reading.first_separator(self, text: [u8]) -> Size? {
  text.first_items(@layout.exponent_end).find_where(byte => @notation.is_separator(byte))
}

// The same reading, once all of its separators are taken out.
spec fn Reading.plain(self, text: [u8]) -> Reading {
  decreases text.size

  gap = @first_separator(text) else return self
  @without(gap).plain(text.without(gap))
}

proof fn Reading.loses_separators(self, text: [u8]) {
  require @notation.is_sound(), @covers(text)
  decreases text.size

  spec separators = @notation.separators
  spec at = @layout.exponent_end
  claim @means_the_same(text, @plain(text), separators.taken_from(text[..at]) + text[at..])

  if @first_separator(text) is some(gap) {
    short = text.without(gap)
    @loses_separator(text, gap)
    @without(gap).loses_separators(short)
    prove text[..at] == text[..gap] + [text[gap]] + text[gap + 1..at]
    prove short[..at - 1] == text[..gap] + text[gap + 1..at]
    prove separators.taken_from(short[..at - 1]) == separators.taken_from(text[..at])
  }
}

proof fn Reading.means_the_same_alone(self, source: [u8]) {
  require @is_sound(source)

  spec text = source[@layout.start..@layout.end]
  claim @means_the_same(source, @alone(), text)

  @is_valid_alone(source)
}

// Whether scanning the text is bound to give this literal's value.
spec fn Scanner.respells(self, text: Str, reading: Reading, literal: Literal) -> Bool {
  @allows(text, 0, reading)
    and reading.layout.end == text.size
    and @is_plain_end(text, reading)
    and reading.number_type(text, literal.is_negative) == literal.number_type
    and every same: Literal {
      if reading.gives(text, same)
          and same.is_negative == literal.is_negative
          and same.number_type == literal.number_type {
        same.has_value_of(literal)
      }
    }
}

proof fn Scanner.ends_with_text(self, text: Str, reading: Reading) {
  require reading.notation.is_well_formed(), reading.layout.end == text.size
  claim @is_plain_end(text, reading)
}

proof fn Scanner.reads_plain_text(
  self,
  source: Str,
  reading: Reading,
  literal: Literal,
  plain: Str,
) {
  require @allows(source, literal.start, reading), reading.gives_typed(source, literal)
  require plain.bytes == literal.plain_text(source, reading.notation.separators)
  claim any other: Reading { @respells(plain, other, literal) }

  text = source.bytes[literal.start..literal.end]
  stripped = reading.alone().plain(text)
  reading.means_the_same_alone(source)
  reading.alone().loses_separators(text)
  @reads_the_same(source, reading, literal, plain, stripped)
}

proof fn Scanner.reads_the_same(
  self,
  source: Str,
  reading: Reading,
  literal: Literal,
  text: Str,
  other: Reading,
) {
  require @allows(source, literal.start, reading), reading.gives_typed(source, literal)
  require reading.means_the_same(source, other, text)
  claim @respells(text, other, literal)

  // The type is the same because the number and its list are.
  prove other.number(text, literal.is_negative) == reading.number(source, literal.is_negative)
  prove other.listed_types(text) == reading.listed_types(source)

  @ends_with_text(text, other)
  prove every same: Literal {
    if other.gives(text, same)
        and same.is_negative == literal.is_negative
        and same.number_type == literal.number_type {
      same.has_value_of(literal)
    }
  } by {
    reading.gives_number(source, literal)
    other.gives_number(text, same)
  }
}

// The same reading, once a byte is put into its exponent.
spec fn Reading.with_longer_exponent(self) -> Reading {
  require @layout.end < 1 << 48  // No list that code holds is longer.

  Layout { exponent_end, end, .. } = @layout
  Reading { ..self, layout: Layout { ..@layout, exponent_end: exponent_end + 1, end: end + 1 } }
}

proof fn Reading.gains_separator(self, long: Str, gap: Size) {
  require @notation.separators.before_exponent_digits
  require gap < long.size, @notation.is_separator(long[gap])

  spec text = long.bytes.without(gap)

  require @is_sound(text), @layout.start == 0, @has_first_exponent_digit_at(text, gap)

  spec longer = @with_longer_exponent()
  claim @means_the_same(text, longer, long)

  // The longer text is valid, so taking its separator out again keeps its value.
  prove every at in 0..gap { byte_at(long, at) == byte_at(text, at) }
  prove longer.has_valid_prefix(long)
  prove longer.has_valid_whole(long)
  prove longer.has_valid_fraction(long)
  prove longer.has_valid_exponent(long)
  prove longer.has_valid_suffix(long)
  longer.loses_separator(long, gap)
}
