// Chooses a literal's type from those that are declared for it.

part of numlit

// The literal is still unsized.
fn Notation.type_of(self, literal: Literal, suffix: read Suffix?) -> NumberType fails ScanError {
  proved require @has_sound_lists() and literal.number_type is :whole | :real
  proved require if suffix is some(found) {
    @suffixes.has(found) and found.is_whole() == literal.is_whole()
  }

  spec listed = @listed_types(suffix, literal.is_whole(), literal.radix)
  claim if succeeds { literal.number().first_fit(listed) == result }
  claim if succeeds { result.is_whole() == literal.is_whole() }
  claim if succeeds { is_in_range(literal.whole_value(), result) }
  claim if fails ScanError(error) { literal.is_refused_with(error, listed) }

  if suffix is some(found) { return found.with_types(types => literal.first_fit(types)) }

  kind: LiteralKind = if literal.is_whole() { :whole } else { :real }
  list = @unsuffixed.first_where(list => list.covers(kind, literal.radix))
    else return literal.number_type
  literal.first_fit(list.number_types)
}

// Returns the first type that takes the literal, or fails with the last one's problem.
fn Literal.first_fit(self, number_types: [NumberType]) -> NumberType fails ScanError {
  proved require number_types.size > 0
  claim if succeeds { @number().first_fit(number_types) == result }
  claim if fails ScanError(error) { @is_refused_with(error, number_types) }

  last = number_types.last() else never
  for number_type in number_types[..number_types.size - 1] {
    if @fits(number_type) { return number_type }
  }

  problem = @refusal(last) else return last
  fail ScanError { start: @start, end: @end, at: @start, problem }
}
