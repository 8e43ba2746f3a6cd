// Finds a literal's suffix among those that are declared.

part of numlit

fn Notation.suffix_spelled(self, text: [u8]) -> read Suffix? {
  @suffixes.first_where(suffix => suffix.text.bytes == text)
}

// Returns the suffix that's written in a literal's tail. If several have that spelling, it's the
// one that may follow this number, or else the first.
fn Notation.suffix_in(self, source: [u8], layout: Layout) -> read Suffix? {
  require layout.end <= source.size

  tail = source[layout.exponent_end..layout.end]
  if tail.is_empty() { return none }

  form = layout.form(source)
  @suffixes.first_where(suffix => suffix.text.bytes == tail and @may_follow(suffix, form))
    else @suffix_spelled(tail)
}

fn Notation.may_follow(self, suffix: Suffix, form: Form) -> Bool {
  @suffix_problem(suffix, form) is none
}

// Gives `use` its types as a list, whichever way they were declared. They're lent and not returned,
// so that a single type doesn't have to be copied to the heap for each literal.
fn Suffix.with_types<R: Owned, E>(self, use: fn([NumberType]) -> R fails E) -> R fails E {
  if @number_type is some(only) { use([only]) } else { use(@number_types) }
}

// The audit refuses a list that mixes whole and real types, so the first speaks for them all.
fn Suffix.is_whole(self) -> Bool { @with_types(types => types.first()?.is_whole() == true) }

fn Suffix.allows_radix(self, radix: Radix) -> Bool { @radixes.is_empty() or @radixes.has(radix) }

// Says whether it allows a radix that a literal of this base can be in.
fn Suffix.applies_to(self, base: Base, leading_zeros: LeadingZeros) -> Bool {
  @allows_radix(base.radix)
    or @allows_radix(leading_zeros.radix_of(base, :leading_zero, @is_whole()))
}
