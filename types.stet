// Chooses a literal's type from those that are declared for it.

part of numlit

// The literal is still unsized.
fn Notation.type_of(self, literal: Literal, suffix: read Suffix?) -> NumberType fails ScanError {
  if suffix is some(found) {
    only = found.number_type else return literal.first_fit(found.number_types)
    return literal.first_fit([only])
  }

  kind: LiteralKind = if literal.is_whole() { :whole } else { :real }
  list = @unsuffixed.first_where(list => list.covers(kind, literal.radix))
    else return literal.number_type
  literal.first_fit(list.number_types)
}

// Returns the first type that takes the literal, or fails with the last one's problem.
fn Literal.first_fit(self, number_types: [NumberType]) -> NumberType fails ScanError {
  last = number_types.last() else panic("the audit refuses an empty list")
  for number_type in number_types[..number_types.size - 1] {
    if @fits(number_type) { return number_type }
  }

  problem = @refusal(last) else return last
  fail ScanError { start: @start, end: @end, at: @start, problem }
}
