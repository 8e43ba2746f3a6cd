// Shows that the few examples which the audit tries are enough. If a longer prefix would take any
// valid literal, then it would take one of those.

part of numlit

// Whether the whole text is spelled correctly.
spec fn Notation.spells(self, text: [u8]) -> Bool {
  opaque
  any reading: Reading { reading.notation == self and reading.covers(text) }
}

spec fn Reading.covers(self, text: [u8]) -> Bool {
  @layout.start == 0 and @layout.end == text.size and @is_valid(text)
}

// Whether this prefix counts at the start of the text, with no point before the first digit.
spec fn Notation.takes(self, text: [u8]) -> Bool {
  from = @prefix.size
  is_written_at(text, 0, @prefix)
    and (digit_at(text, 0) < 10 or any first in from..text.size {
      digit_at(text, first) < max(@base.radix, 10)
        and every at in from..first { @separators.after_prefix and @is_separator(text[at]) }
    })
}

spec fn Notation.loses(self, longer: Notation, ending: [u8]) -> Bool {
  opaque
  longer.takes(longer.prefix.bytes + ending) and @spells(longer.prefix.bytes + ending)
}

// Whether none of the audit's examples is lost to the longer prefix.
spec fn Notation.is_clear_of(self, longer: Notation) -> Bool {
  opaque
  not @loses(longer, [])
    and not @loses(longer, ['0'])
    and not @loses(longer, ['.', '0'])
    and (every marker in @base.exponent.markers.bytes { not @loses(longer, [marker, '0']) })
    and every suffix in @suffixes {
      every at in 0..suffix.text.size {
        if suffix.text.is_boundary(at) { not @loses(longer, suffix.text.bytes[at..]) }
      }
    }
}

spec fn Notation.is_unhidden_by(self, other: Notation) -> Bool {
  if @is_sound()
      and other.is_sound()
      and @prefix.size < other.prefix.size
      and is_written_at(other.prefix, 0, @prefix) {
    @is_clear_of(other)
  }
}

spec fn Notation.has_endings(self, endings: [Text]) -> Bool {
  has_text(endings, [])
    and has_text(endings, ['0'])
    and has_text(endings, ['.', '0'])
    and (every marker in @base.exponent.markers.bytes { has_text(endings, [marker, '0']) })
    and every suffix in @suffixes { has_rests(endings, suffix.text, suffix.text.size) }
}

spec fn has_rests(endings: [Text], text: [u8], to: Int) -> Bool {
  require to <= text.size

  every at in 0..to {
    if text.is_boundary(at) { has_text(endings, text[at..]) }
  }
}

spec fn has_text(texts: [Text], bytes: [u8]) -> Bool {
  any text in texts { text.bytes == bytes }
}

proof fn Notation.starts_if_it_takes(self, text: [u8]) {
  require @is_well_formed(), @prefix.size > 0, @takes(text)
  claim @starts_at(text, 0)
}

proof fn Reading.is_spelled(self, text: [u8]) {
  require @covers(text)
  claim @notation.spells(text)
}

// Whether the text is a valid literal that starts with a longer prefix than its own.
spec fn Reading.starts_with(self, text: [u8], longer: Notation) -> Bool {
  @notation.is_sound()
    and longer.is_sound()
    and longer.separators == @notation.separators
    and @covers(text)
    and @notation.prefix.size < longer.prefix.size
    and is_written_at(text, 0, longer.prefix)
}

// The same prefix, with parts that end elsewhere.
spec fn Reading.divided(
  self,
  whole_end: Size,
  fraction_end: Size,
  exponent_end: Size,
  end: Size,
  suffix: Suffix?,
) -> Reading {
  require @layout.whole_start <= whole_end <= fraction_end <= exponent_end <= end

  Reading {
    ..self,
    layout: Layout { ..@layout, whole_end, fraction_end, exponent_end, end },
    suffix,
  }
}

proof fn Reading.prefix_is_plain(self, text: [u8], longer: Notation) {
  require @starts_with(text, longer)
  claim every at in 0..longer.prefix.size {
    byte_at(text, at) == longer.prefix.bytes[at]
      and is_free_byte(byte_at(text, at))
      and not @notation.is_separator(byte_at(text, at))
  }
}

// Whether a head is this prefix and then some digits.
spec fn Notation.is_head(self, head: [u8]) -> Bool {
  @prefix.size < head.size
    and is_written_at(head, 0, @prefix)
    and (@prefix.size > 0 or digit_at(head, 0) < 10)
    and every at in @prefix.size..head.size { digit_at(head, at) < @base.radix }
}

proof fn Reading.keeps_head(self, head: [u8], ending: [u8]) {
  require @notation.is_head(head)
  require @layout.start == 0,
    @layout.whole_start == @notation.prefix.size,
    @layout.whole_end == head.size
  claim @has_valid_prefix(head + ending) and @has_valid_whole(head + ending)
  claim @notation.allows_zeros(head + ending, @layout, @is_whole())
    == @notation.allows_zeros(head, @layout, @is_whole())
}

// The longer prefix ends among the whole digits. Any digit can finish those, unless leading zeros
// matter. Then the example has to be whole or real, just as the literal is.
proof fn Reading.is_cut_in_whole(self, text: [u8], longer: Notation) {
  require @starts_with(text, longer), longer.prefix.size <= @layout.whole_end
  claim not @notation.is_clear_of(longer)

  head = longer.prefix.bytes
  cut = head.size
  prove @notation.is_head(head)
  prove @notation.allows_zeros(head, @divided(cut, cut, cut, cut, none).layout, @is_whole())
  if @notation.leading_zeros == :allowed {
    example = @divided(cut + 1, cut + 1, cut + 1, cut + 1, none)
    example.keeps_head(head + ['0'], [])
  } else if @is_whole() {
    // The longer prefix is a whole literal by itself.
    example = @divided(cut, cut, cut, cut, none)
    example.keeps_head(head, [])
  } else if @notation.base.exponent.markers.bytes.first() is some(marker) {
    example = @divided(cut, cut, cut + 2, cut + 2, none)
    example.is_spelled(head + [marker, '0'])
  } else if @layout.whole_end < @layout.fraction_end {
    example = @divided(cut, cut + 2, cut + 2, cut + 2, none)
    example.is_spelled(head + ['.', '0'])
  } else if @suffix is some(suffix) {
    example = @divided(cut, cut, cut, cut + suffix.text.size, suffix)
    example.keeps_head(head, suffix.text)
    example.is_spelled(head + suffix.text.bytes)
    prove suffix.text.is_boundary(0) and @notation.loses(longer, suffix.text.bytes[0..])
  }
}

// The longer prefix ends in the exponent, which any digit can finish.
proof fn Reading.is_cut_in_exponent(self, text: [u8], longer: Notation) {
  require @starts_with(text, longer), @layout.whole_end < longer.prefix.size <= @layout.exponent_end
  claim @notation.loses(longer, ['0'])

  cut = longer.prefix.size
  short = longer.prefix.bytes + ['0']
  example = @divided(@layout.whole_end, @layout.whole_end, cut + 1, cut + 1, none)
  @prefix_is_plain(text, longer)
  prove @layout.whole_end == @layout.fraction_end
  prove every at in 0..cut { byte_at(short, at) == byte_at(text, at) }
  prove digit_at(short, cut) == 0
  prove example.has_valid_whole(short)
  prove example.has_valid_exponent(short)
}

// The longer prefix ends in the suffix, so the literal is itself one of the examples.
proof fn Reading.is_cut_in_suffix(self, text: [u8], longer: Notation) {
  require @starts_with(text, longer), @layout.exponent_end < longer.prefix.size, longer.takes(text)
  claim not @notation.is_clear_of(longer)

  @is_spelled(text)
  if @suffix is some(suffix) {
    at = longer.prefix.size - @layout.exponent_end
    prove suffix.text.is_boundary(at)
  }
}

// The same reading, of the literal's text by itself.
spec fn Reading.alone(self) -> Reading {
  Layout { start, whole_start, whole_end, fraction_end, exponent_end, end } = @layout
  layout = Layout {
    start: 0,
    whole_start: whole_start - start,
    whole_end: whole_end - start,
    fraction_end: fraction_end - start,
    exponent_end: exponent_end - start,
    end: end - start,
  }

  Reading { ..self, layout }
}

proof fn Reading.is_valid_alone(self, source: [u8]) {
  require @is_sound(source)

  spec text = source[@layout.start..@layout.end]
  claim @alone().covers(text)

  prove @alone().has_valid_whole(text)
  prove @alone().has_valid_exponent(text)
}

proof fn Reading.is_not_hidden(self, source: [u8], longer: Notation) {
  require @is_sound(source), longer.is_sound(), longer.separators == @notation.separators
  require @notation.is_unhidden_by(longer), @notation.prefix.size < longer.prefix.size
  require longer.starts_at(source, @layout.start)
  claim longer.layout(source, @layout.start).end != @layout.end
  claim not @is_detached(source) or @runs_into(source, longer.prefix)

  Layout { start, exponent_end, end, .. } = @layout
  cut = start + longer.prefix.size
  if cut > end { return }

  text = source[start..end]
  @is_valid_alone(source)
  prove @alone().starts_with(text, longer)

  // Each of the three cases below contradicts this.
  prove @notation.is_clear_of(longer)
  if cut <= @layout.whole_end {
    @alone().is_cut_in_whole(text, longer)
  } else if cut <= exponent_end {
    @alone().is_cut_in_exponent(text, longer)
  } else if longer.takes(text) {
    @alone().is_cut_in_suffix(text, longer)
  }

  prove cut > exponent_end and not longer.takes(text)
  prove cut == end or byte_at(source, cut) != '.'
  longer.starts_beyond(source, start, end)
}

// If a prefix counts in the source but not in a part of it, then its first digit is past that part.
proof fn Notation.starts_beyond(self, source: [u8], start: Size, end: Size) {
  require @is_well_formed(), start < start + @prefix.size <= end <= source.size
  require @starts_at(source, start), not @takes(source[start..end])
  require start + @prefix.size == end or byte_at(source, start + @prefix.size) != '.'
  claim @layout(source, start).end > end
  claim word_character_size(source, end) is not none
    or @is_separator(byte_at(source, end))
    or (start + @prefix.size == end and byte_at(source, end) == '.')
}
