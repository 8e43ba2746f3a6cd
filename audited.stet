// What a declaration that has passed its audit is like. None of this is compiled.

part of numlit

// Whether these are the declared rules for one of the declared prefixes.
spec fn Syntax.declares(self, notation: Notation) -> Bool {
  base = notation.base
  is_plain_decimal = notation.prefix.size == 0 and base.radix == 10
  @bases.has(base)
    and base.prefixes.has(notation.prefix)
    and notation.separators == @separators
    and notation.points == @points
    and notation.unsuffixed == @unsuffixed
    and notation.leading_zeros == (if is_plain_decimal { @leading_zeros } else { :allowed })
    and notation.language_has_fractions == (any other in @bases { other.fractions })
    and notation.suffixes == @suffixes.filter(
      suffix => suffix.radixes.size == 0
        or suffix.radixes.has(base.radix)
        or (notation.leading_zeros == :octal and suffix.is_whole() and suffix.radixes.has(8))
    )
}

spec fn Syntax.has_notations(self, notations: [Notation]) -> Bool {
  (every notation in notations { @declares(notation) }) and every base in @bases {
    every prefix in base.prefixes { has_notation(notations, base, prefix) }
  }
}

spec fn has_notation(notations: [Notation], base: Base, prefix: [u8]) -> Bool {
  any notation in notations { notation.base == base and notation.prefix.bytes == prefix }
}

// Whether each rule makes sense by itself.
spec fn Notation.is_well_formed(self) -> Bool {
  @base.is_well_formed()
    and @base.prefixes.has(@prefix)
    and (@prefix.size == 0 or @leading_zeros == :allowed)
    and are_symbols(@separators.characters)
    and every suffix in @suffixes { is_suffix_word(suffix.text) }
}

spec fn Base.is_well_formed(self) -> Bool {
  are_letters(@exponent.markers) and every prefix in @prefixes { are_free(prefix) }
}

spec fn are_letters(text: [u8]) -> Bool {
  every byte in text { 10 <= digit_of(byte) < 36 }
}

spec fn are_symbols(text: [u8]) -> Bool {
  every byte in text { is_free_byte(byte) and digit_of(byte) >= 36 }
}

spec fn are_free(text: [u8]) -> Bool {
  every byte in text { is_free_byte(byte) }
}

spec fn is_free_byte(byte: u8) -> Bool { byte is '!'..='~' and byte is not '.' | '+' | '-' }

// Whether the rules for one prefix never compete for a character.
spec fn Notation.is_unambiguous(self) -> Bool {
  (every byte in @prefix.bytes { not @is_separator(byte) })
    and (every byte in @base.exponent.markers.bytes { digit_of(byte) >= @base.radix })
    and not (@points.members
      and @base.radix > 10
      and @base.fractions
      and not @base.exponent.is_required)
    and (every suffix in @suffixes { @stands_apart(suffix) })
    and every i, suffix in @suffixes {
      every j in 0..i { not @are_rivals(@suffixes[j], suffix) }
    }
}

// Whether a suffix can't be taken for more of the number that it follows.
spec fn Notation.stands_apart(self, suffix: Suffix) -> Bool {
  first = byte_at(suffix.text, 0)
  is_like_exponent = @is_marker(first)
    and (suffix.text.size == 1 or digit_at(suffix.text, @first_exponent_digit(suffix.text, 1)) < 10)
  only_follows_exponent =
    suffix.only_on_reals and (not @base.fractions or @base.exponent.is_required)
  not @is_separator(first)
    and (only_follows_exponent or (digit_of(first) >= @base.radix and not is_like_exponent))
}

spec fn Notation.is_sound(self) -> Bool { @is_well_formed() and @is_unambiguous() }

// Whether each list has types, and only of the kind that its literals are.
spec fn Notation.has_sound_lists(self) -> Bool {
  (every suffix in @suffixes { are_of_kind(suffix.listed_types(), suffix.is_whole()) })
    and every list in @unsuffixed { are_of_kind(list.number_types, list.kind == :whole) }
}

spec fn are_of_kind(number_types: [NumberType], is_whole: Bool) -> Bool {
  number_types.size > 0 and every number_type in number_types { number_type.is_whole() == is_whole }
}

// Whether no literal could get two lists.
spec fn Notation.has_no_rival_lists(self) -> Bool {
  @count_lists(:whole, @base.radix) <= 1
    and (@leading_zeros != :octal or @count_lists(:whole, 8) <= 1)
    and (not @has_form(:real) or @count_lists(:real, @base.radix) <= 1)
}

spec fn Notation.is_separator(self, byte: u8) -> Bool { @separators.characters.bytes.has(byte) }

spec fn Notation.is_marker(self, byte: u8) -> Bool { @base.exponent.markers.bytes.has(byte) }

// Whether no prefix is declared twice, or takes a literal from another.
spec fn are_apart(notations: [Notation]) -> Bool {
  every one in notations {
    every other in notations { one == other or one.is_apart_from(other) }
  }
}

spec fn Notation.is_apart_from(self, other: Notation) -> Bool {
  @prefix != other.prefix and @is_unhidden_by(other) and other.is_unhidden_by(self)
}
