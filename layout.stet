// Decides where a literal starts, where its parts are and where it ends. Nothing here refuses a
// literal, so one that's wrong still has an end, and its error can cover all of it.

part of numlit

// The offsets that divide a literal into its prefix, its whole part, its fraction, its exponent and
// its tail, which is a suffix or whatever else is attached. The fraction includes its point, and
// the exponent its marker and sign. A part that's absent is empty.
type Layout {
  start: Size,
  whole_start: Size,
  whole_end: Size,
  fraction_end: Size,
  exponent_end: Size,
  end: Size,
} where start <= whole_start <= whole_end <= fraction_end <= exponent_end <= end

fn Layout.has_point(self) -> Bool { @whole_end < @fraction_end }

fn Layout.has_exponent(self) -> Bool { @fraction_end < @exponent_end }

fn Layout.is_real(self) -> Bool { @has_point() or @has_exponent() }

// A real suffix makes even 17f a real.
fn Layout.is_whole_with(self, suffix: read Suffix?) -> Bool {
  suffix?.is_whole() else (not @is_real())
}

// Says whether the whole part is a zero and then more digits.
fn Layout.starts_with_leading_zero(self, source: [u8]) -> Bool {
  require @end <= source.size
  claim result == @has_leading_zero(source)

  whole = source[@whole_start..@whole_end]
  whole.get(0) == '0' and whole[1..].any(is_alphanumeric)
}

// All that decides a number's radix within its base, and which suffixes may follow it.
type Form =
  | whole         // 17
  | leading_zero  // 017
  | real          // 1.7 or 01e7

fn Layout.form(self, source: [u8]) -> Form {
  require @end <= source.size

  if @is_real() {
    :real
  } else if @starts_with_leading_zero(source) {
    :leading_zero
  } else {
    :whole
  }
}

fn Notation.starts_at(self, source: [u8], at: Size) -> Bool {
  require at <= source.size

  if not source[at..].starts_with(@prefix) { return false }
  if is_digit_at(source, at, 10) { return true }

  // A point, or a prefix such as "$", has other uses in the language, so it only counts before a
  // digit.
  var first = at + @prefix.size
  if @points.leading and @base.fractions and @opens_fraction(source, first) {
    first += 1
  } else if @separators.after_prefix and not @prefix.is_empty() {
    first = @skip_separators_if_attached(source, first)
  }

  is_digit_at(source, first, if @prefix.is_empty() { 10 } else { @base.radix })
}

fn Notation.layout(self, source: [u8], start: Size) -> Layout {
  require start + @prefix.size <= source.size
  claim result.start == start and result.end <= source.size
  claim is_word_boundary(source, result.end) and not @is_attached_point(source, result.end)
  claim word_character_size(source, result.end) is none
  claim if @starts_at(source, start) { start < result.end }
  claim if @is_well_formed() { @is_shaped(source, result) }
  claim if @is_well_formed() { @swallows_nothing(source, result.whole_start, result.end) }
  claim if @is_well_formed() { has_no_space(source, result.whole_start, result.end) }

  whole_start = start + @prefix.size
  whole_end = @digits_end(source, whole_start, @base.radix)

  has_point = @opens_fraction(source, whole_end)
  fraction_end = if has_point { @digits_end(source, whole_end + 1, @base.radix) } else { whole_end }

  exponent_end = match @exponent_digits_start(source, fraction_end) {
    some(first) => @digits_end(source, first, 10)
    none => fraction_end
  }

  end = @tail_end(source, exponent_end, has_point)
  Layout { start, whole_start, whole_end, fraction_end, exponent_end, end }
}

// A point that a literal might take, by what follows it.
type Point =
  | before_digit  // 1.5
  | before_name   // 1.max or 0x1.ap3
  | bare          // 1.

// Returns none for a range's first point, and for any point if no base has fractions.
fn Notation.point_at(self, source: [u8], at: Size) -> Point? {
  if source.get(at) != '.' or not @language_has_fractions { return none }
  if is_any_digit_at(source, at + 1) { return :before_digit }
  if word_character_size(source, at + 1) is not none { return :before_name }
  if source.get(at + 1) == '.' { none } else { :bare }
}

// Says whether there's a point here that no literal ends before, however wrong it is there. So
// 0b1.1 and 1.2.3 are each one error, and without members so are 0x1.F and 1.5.x.
fn Notation.is_attached_point(self, source: [u8], at: Size) -> Bool {
  point = @point_at(source, at) else return false
  match point {
    :before_digit => true
    :before_name => not @points.members
    :bare => false
  }
}

// Says whether a point here starts the fraction of a literal that has none yet. One before a digit
// does even in a base with no fractions, so that the 2 of 0b1.2 is a bad digit.
fn Notation.opens_fraction(self, source: [u8], at: Size) -> Bool {
  claim if result and @is_well_formed() { not @starts_range_or_member(source, at) }

  point = @point_at(source, at) else return false
  match point {
    :before_digit => true
    :before_name =>
      @base.fractions and (not @points.members or @is_fraction_with_exponent(source, at + 1))
    :bare => @base.fractions and @points.trailing
  }
}

// A fraction that starts with a letter looks like a member, so it's the exponent that tells
// 0x1.ap3 from 0x1.abs.
fn Notation.is_fraction_with_exponent(self, source: [u8], at: Size) -> Bool {
  require at <= source.size

  is_digit_at(source, at, @base.radix)
    and @exponent_digits_start(source, @digits_end(source, at, @base.radix)) is some(first)
    and is_any_digit_at(source, @skip_separators_if_exponent_allows(source, first))
}

// If an exponent starts here, returns the offset after its marker and sign. A marker with neither a
// sign nor a digit after it is left for the tail, as in 1em and 1e_m.
fn Notation.exponent_digits_start(self, source: [u8], at: Int) -> Size? {
  claim if result is some(first) { at < first <= source.size }

  if not @is_marker_at(source, at) { return none }
  if is_sign_at(source, at + 1) { return at + 2 }

  digit = @skip_separators_if_exponent_allows(source, at + 1)
  if is_digit_at(source, digit, 10) { at + 1 } else { none }
}

fn Notation.tail_end(self, source: [u8], from: Size, has_point: Bool) -> Size {
  require from <= source.size
  claim from <= result <= source.size and is_word_boundary(source, result)
  claim word_character_size(source, result) is none
  claim not @is_attached_point(source, result)

  spec after_word = @word_end(source, from)
  claim result >= after_word
  claim if @is_well_formed() { @swallows_nothing(source, from, result) }
  claim if @is_well_formed() { has_no_space(source, from, result) }
  claim if (after_word == from or @suffix_spelled(source[from..after_word]) is not none)
      and not @is_attached_point(source, after_word) {
    result == after_word
  }

  var end = @word_end(source, from)
  is_complete = end == from or @suffix_spelled(source[from..end]) is not none
  if is_complete and not @is_attached_point(source, end) { return end }

  // The literal is wrong, so take all that it would have had if its digits were good.
  var has_seen_point = has_point
  loop {
    if @is_attached_point(source, end) or (not has_seen_point and @opens_fraction(source, end)) {
      has_seen_point = true
    } else {
      end = @exponent_sign_after(source, from, end) else return end
    }

    end = @word_end(source, end + 1)
  }
}

// If this tail stops at an exponent's marker, and a sign and a digit come next, returns the sign's
// offset. Separators may come between, and the tail has the _ of 1e_+5 but not the ' of 1e'+5.
fn Notation.exponent_sign_after(self, source: [u8], from: Size, to: Size) -> Size? {
  require from <= to <= source.size

  sign = @skip_all_separators(source, to)
  if not is_sign_at(source, sign) { return none }

  digit = @skip_separators_if_exponent_allows(source, sign + 1)
  if not is_any_digit_at(source, digit) { return none }

  last = try source[from..to].find_last_where(byte => not @separators.characters.bytes.has(byte))
  if @is_marker_at(source, from + last) { sign } else { none }
}

// Skips digits and separators.
fn Notation.digits_end(self, source: [u8], from: Size, radix: Radix) -> Size {
  require from <= source.size
  claim from <= result <= source.size and not is_digit_at(source, result, radix)
  claim @is_run(source, from, result, radix)
    and @skip_separators_if_attached(source, result) == result

  var at = from
  loop {
    decreases source.size - at

    while is_digit_at(source, at, radix) { at += 1 }
    next = @skip_separators_if_attached(source, at)
    if next == at { return at }
    at = next
  }
}

// Skips the characters of a name, and separators.
fn Notation.word_end(self, source: [u8], from: Size) -> Size {
  require from <= source.size
  claim from <= result <= source.size and is_word_boundary(source, result)
  claim word_character_size(source, result) is none

  spec after_name = name_end(source, from)
  claim result >= after_name
  claim if @is_well_formed() {
    has_no_point(source, from, result) and has_no_space(source, from, result)
  }

  claim if @skip_separators_if_attached(source, after_name) == after_name { result == after_name }

  var at = from
  loop {
    decreases source.size - at

    at = name_end(source, at)
    next = @skip_separators_if_attached(source, at)
    if next == at { return at }
    at = next
  }
}

// Separators are only attached to a literal if more of it follows them, or if it may end with one,
// since the ' after 1'000 may be a quote.
fn Notation.skip_separators_if_attached(self, source: [u8], from: Size) -> Size {
  require from <= source.size
  claim from <= result <= source.size

  spec next = @after_separators(source, from)
  claim result
    == if @separators.trailing or word_character_size(source, next) is not none {
      next
    } else {
      from
    }

  at = @skip_all_separators(source, from)
  if at == from { return from }
  if @separators.trailing or word_character_size(source, at) is not none { at } else { from }
}

// This is for the separators before an exponent's first digit.
fn Notation.skip_separators_if_exponent_allows(self, source: [u8], from: Size) -> Size {
  require from <= source.size

  if @separators.before_exponent_digits { @skip_separators_if_attached(source, from) } else { from }
}

fn Notation.skip_all_separators(self, source: [u8], from: Size) -> Size {
  require from <= source.size
  claim result == @after_separators(source, from)

  var at = from
  while @is_separator_at(source, at) { at += 1 }
  at
}

fn Notation.is_separator_at(self, source: [u8], at: Int) -> Bool {
  source.get(at) is some(byte) and @separators.characters.bytes.has(byte)
}

fn Notation.is_marker_at(self, source: [u8], at: Int) -> Bool {
  source.get(at) is some(byte) and @base.exponent.markers.bytes.has(byte)
}

fn is_sign_at(source: [u8], at: Int) -> Bool { source.get(at) is some('+' | '-') }

// A decimal digit counts in every radix, so that the 2 of 0b102 is a bad digit of that literal.
fn is_digit_at(source: [u8], at: Int, radix: Radix) -> Bool {
  source.get(at) is some(byte) and (byte.is_digit() or byte.to_digit(radix) is not none)
}

// Says whether there's a decimal digit of any script here. No name starts with one, so the ５ of
// 1.５ is a bad digit and not a member.
fn is_any_digit_at(source: [u8], at: Int) -> Bool {
  claim if byte_at(source, at) < 128 { result == (digit_at(source, at) < 10) }

  byte = source.get(at) else return false
  if byte < 128 { return byte.is_digit() }

  (character, _) = source.decode_char(at) else return false
  unicode.category(character) == :decimal_number
}

fn is_alphanumeric(byte: u8) -> Bool { byte is '0'..='9' | 'a'..='z' | 'A'..='Z' }

fn name_end(source: [u8], from: Size) -> Size {
  require from <= source.size
  claim from <= result <= source.size and is_word_boundary(source, result)
  claim (result == from) == (word_character_size(source, from) is none)
  claim is_name(source, from, result) and word_character_size(source, result) is none
  claim has_no_point(source, from, result) and has_no_space(source, from, result)

  var at = from
  while word_character_size(source, at) is some(size) {
    proof name_grows(source, from, at)
    at += size
  }

  at
}

// Returns the size in bytes of the character at this offset, if it's one that a name could hold.
fn word_character_size(source: [u8], at: Int) -> Size? {
  claim if result is some(size) { size >= 1 and at + size <= source.size }
  claim if byte_at(source, at) < 128 { (result is none) == is_word_boundary(source, at) }
  claim if is_mark_at(source, at) { result is not none }

  byte = try source.get(at)
  if is_alphanumeric(byte) or byte == '_' { return 1 }
  if byte < 128 { return none }

  (character, size) = try source.decode_char(at)
  match unicode.category(character) {
    :decimal_number | :letter_number | :connector_punctuation => size
    :nonspacing_mark | :spacing_mark | :enclosing_mark => size
    else => if unicode.is_letter(character) { size } else { none }
  }
}
