// Lemmas about the characters of a name, which may take several bytes each.

part of numlit

// Whether whole characters of a name run from one offset to the other.
spec fn is_name(source: [u8], from: Int, to: Int) -> Bool {
  require 0 <= from, to <= source.size
  decreases to - from

  if from >= to { return from == to }
  word_character_size(source, from) is some(size)
    and from + size <= to
    and is_name(source, from + size, to)
}

proof fn name_grows(source: [u8], from: Size, to: Size) {
  require to <= source.size, is_name(source, from, to)
  decreases to - from
  claim if word_character_size(source, to) is some(size) { is_name(source, from, to + size) }

  if from < to and word_character_size(source, from) is some(size) {
    name_grows(source, from + size, to)
  }
}

proof fn name_ends_after(source: [u8], from: Size, to: Size, end: Size) {
  require to <= source.size, end <= source.size
  require is_name(source, from, to), is_name(source, from, end)
  require word_character_size(source, end) is none
  decreases source.size - from
  claim to <= end

  if from < to and word_character_size(source, from) is some(size) {
    name_ends_after(source, from + size, to, end)
  }
}

proof fn character_is_copied(text: [u8], from: Size, source: [u8], at: Size) {
  require is_written_at(source, at, text), word_character_size(text, from) is not none
  claim word_character_size(source, at + from) == word_character_size(text, from)
}

proof fn name_is_copied(text: [u8], from: Size, source: [u8], at: Size) {
  require is_written_at(source, at, text), is_name(text, from, text.size)
  decreases text.size - from
  claim is_name(source, at + from, at + text.size)

  if word_character_size(text, from) is some(size) {
    character_is_copied(text, from, source, at)
    name_is_copied(text, from + size, source, at)
  }
}

proof fn suffix_is_skipped(text: [u8], source: [u8], at: Size) {
  require is_written_at(source, at, text), is_suffix_word(text)

  spec end = at + text.size
  claim name_end(source, at) >= end
  claim if word_character_size(source, end) is none { name_end(source, at) == end }

  name_is_copied(text, 0, source, at)
  name_ends_after(source, at, end, name_end(source, at))
  if word_character_size(source, end) is none {
    name_ends_after(source, at, name_end(source, at), end)
  }
}
