// Shows that a literal's type is chosen by the number that's written, from the list that's
// declared.

part of numlit

spec fn Literal.is_refused_with(self, error: ScanError, number_types: [NumberType]) -> Bool {
  error.start == error.at == @start
    and error.end == @end
    and @number().first_fit(number_types) is none
    and @number().last_refusal(number_types) == error.problem
}

proof fn Reading.gives_number(self, source: [u8], literal: Literal) {
  require @gives(source, literal)
  claim literal.number() == @number(source, literal.is_negative)

  prove every step in 1..=5 { big.bit_size(big.power(2, step)) == step + 1 }
}

proof fn Reading.keeps_to_suffix(self, source: [u8], literal: Literal, syntax: Syntax) {
  require syntax.declares(@notation), @is_valid(source), @gives_typed(source, literal)
  require literal.suffix.size > 0
  claim any suffix in syntax.suffixes { literal.follows_suffix(suffix) }

  @gives_number(source, literal)
  prove @suffix is some(suffix) and syntax.suffixes.has(suffix) and literal.follows_suffix(suffix)
}

proof fn Notation.has_one_list(self, kind: LiteralKind, radix: Radix, list: Unsuffixed) {
  require @count_lists(kind, radix) <= 1, @unsuffixed.has(list), list.covers(kind, radix)
  claim @listed_types(none, kind == :whole, radix) == list.number_types
}

proof fn Reading.keeps_to_list(self, source: [u8], literal: Literal) {
  require @notation.has_no_rival_lists(), @is_sound(source), @gives_typed(source, literal)
  require literal.suffix.size == 0
  claim literal.follows_lists(@notation.unsuffixed)

  @gives_number(source, literal)
  kind: LiteralKind = if @is_whole() { :whole } else { :real }
  prove @suffix is none
  prove @is_whole() or @notation.has_form(:real)
  prove every list in @notation.unsuffixed {
    if list.is_for(literal.is_whole(), literal.radix) { @listed_types(source) == list.number_types }
  } by {
    @notation.has_one_list(kind, literal.radix, list)
  }
}
