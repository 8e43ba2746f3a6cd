// Shows, a part at a time, that the scanner divides a valid literal just as the grammar does.

part of numlit

spec fn Reading.is_sound(self, source: [u8]) -> Bool { @notation.is_sound() and @is_valid(source) }

// The digits of a part are all skipped, and no more unless more could be digits.
proof fn Notation.skips_digits(self, source: [u8], from: Size, to: Size, radix: Radix) {
  require @is_well_formed(), from <= to <= source.size, @is_run(source, from, to, radix)
  require from == to
    or @separators.trailing
    or not @is_separator(byte_at(source, to - 1))
    or (word_character_size(source, to) is not none and not @is_separator(byte_at(source, to)))

  spec found = @digits_end(source, from, radix)
  claim found >= to
  claim if digit_at(source, to) >= max(radix, 10) and not @is_separator(byte_at(source, to)) {
    found == to
  }
}

proof fn Reading.starts(self, source: [u8]) {
  require @is_sound(source)
  claim @notation.starts_at(source, @layout.start)
}

proof fn Reading.suffix_starts(self, source: [u8]) {
  require @is_sound(source), @layout.exponent_end < @layout.end

  spec at = @layout.exponent_end
  claim word_character_size(source, at) is not none and digit_at(source, at) >= 10
  claim not @notation.is_separator(byte_at(source, at))
  claim if @layout.fraction_end == at { digit_at(source, at) >= @notation.base.radix }

  // A suffix such as e_ only starts an exponent if a digit is attached after it.
  claim if @layout.fraction_end == at and @notation.starts_exponent(source, at) {
    @notation.is_separator(byte_at(source, at + 1))
      and @notation.first_exponent_digit(source, at + 1) >= @layout.end
      and not @is_at_break(source)
  }

  claim name_end(source, at) >= @layout.end
  claim if word_character_size(source, @layout.end) is none { name_end(source, at) == @layout.end }

  if @suffix is some(suffix) { suffix_is_skipped(suffix.text, source, at) }
}

// Whether no letter, digit or separator comes next.
spec fn Reading.is_at_break(self, source: [u8]) -> Bool {
  word_character_size(source, @layout.end) is none
    and not @notation.is_separator(byte_at(source, @layout.end))
}

// Whether the scanner found this end of a part. If it's the last, it may run on into what follows.
spec fn Reading.agrees(self, source: [u8], found: Int, expected: Int) -> Bool {
  found == expected or (found > expected and expected == @layout.end and not @is_at_break(source))
}

proof fn Reading.whole_is_found(self, source: [u8]) {
  require @is_sound(source)
  claim @agrees(
    source,
    @notation.digits_end(source, @layout.whole_start, @notation.base.radix),
    @layout.whole_end,
  )

  if @layout.exponent_end < @layout.end { @suffix_starts(source) }
  @notation.skips_digits(source, @layout.whole_start, @layout.whole_end, @notation.base.radix)
}

proof fn Reading.fraction_is_found(self, source: [u8]) {
  require @is_sound(source), @layout.whole_end < @layout.fraction_end
  claim @agrees(
    source,
    @notation.digits_end(source, @layout.whole_end + 1, @notation.base.radix),
    @layout.fraction_end,
  )

  if @layout.exponent_end < @layout.end { @suffix_starts(source) }
  @notation.skips_digits(source, @layout.whole_end + 1, @layout.fraction_end, @notation.base.radix)
}

proof fn Reading.exponent_is_found(self, source: [u8]) {
  require @is_sound(source), @layout.fraction_end < @layout.exponent_end
  claim @notation.exponent_digits_start(source, @layout.fraction_end) is some(first)
    and digit_at(source, @notation.first_exponent_digit(source, first)) < 10
    and @agrees(source, @notation.digits_end(source, first, 10), @layout.exponent_end)

  if @layout.exponent_end < @layout.end { @suffix_starts(source) }
  if @notation.exponent_digits_start(source, @layout.fraction_end) is some(first) {
    @notation.skips_digits(source, first, @layout.exponent_end, 10)
  }
}

proof fn Reading.stops(self, source: [u8]) {
  require @is_sound(source), @is_detached(source)

  spec end = @layout.end
  claim not @notation.opens_fraction(source, end)
  claim @notation.exponent_digits_start(source, end) is none
  claim @notation.word_end(source, @layout.exponent_end) == end

  if @layout.exponent_end < @layout.end { @suffix_starts(source) }
}

// If the scanner has the right end, or what follows plainly is one, then all its parts are right.
proof fn Reading.is_found(self, source: [u8]) {
  require @is_sound(source)

  spec found = @notation.layout(source, @layout.start)
  claim if found.end == @layout.end or @is_detached(source) { found == @layout }

  if @is_detached(source) { @stops(source) } else if found.end != @layout.end { return }
  @whole_is_found(source)
  if @layout.whole_end < @layout.fraction_end {
    @fraction_is_found(source)
    prove @notation.word_end(source, @layout.whole_end) == @layout.whole_end
  }

  if @layout.fraction_end < @layout.exponent_end { @exponent_is_found(source) }
  if @layout.exponent_end < @layout.end { @suffix_starts(source) }
  prove found.whole_end == @layout.whole_end
  prove found.fraction_end == @layout.fraction_end
}

proof fn Reading.is_read(self, source: [u8]) {
  require @is_sound(source)
  require @notation.layout(source, @layout.start).end == @layout.end or @is_detached(source)
  claim @notation.starts_at(source, @layout.start)
  claim @notation.layout(source, @layout.start) == @layout
  claim @notation.reading_of(source, @layout) == self

  @starts(source)
  @is_found(source)
}

spec fn Scanner.ends_at(self, source: [u8], at: Size, end: Int) -> Bool {
  require at <= source.size

  @notation_at(source, at) is some(notation) and notation.layout(source, at).end == end
}

proof fn Scanner.finds(self, source: [u8], at: Size, reading: Reading) {
  require @allows(source, at, reading)
  require @ends_at(source, at, reading.layout.end) or @is_plain_end(source, reading)
  claim @notation_at(source, at) == reading.notation
  claim reading.notation.layout(source, at) == reading.layout
  claim reading.notation.reading_of(source, reading.layout) == reading

  reading.starts(source)
  if @notation_at(source, at) is some(found) and found != reading.notation {
    reading.is_not_hidden(source, found)
  }

  reading.is_read(source)
}

// By itself, the text has nothing after it, so the scanner would find both readings.
proof fn Scanner.reads_one_way(self, source: [u8], at: Size, one: Reading, other: Reading) {
  require @allows(source, at, one), @allows(source, at, other), one.layout.end == other.layout.end
  require source.size <= 1 << 48  // No list that code holds is longer.
  claim one == other

  one.is_valid_alone(source)
  other.is_valid_alone(source)
  @finds(source[at..one.layout.end], 0, one.alone())
  @finds(source[at..one.layout.end], 0, other.alone())
}
