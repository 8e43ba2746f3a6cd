// What's known of the layout that the scanner finds. None of this is compiled.

part of numlit

// Whether these are all separators, or what `is_digit_at` takes for digits.
spec fn Notation.is_run(self, source: [u8], from: Int, to: Int, radix: Int) -> Bool {
  every at in from..to {
    digit_at(source, at) < max(radix, 10) or @is_separator(byte_at(source, at))
  }
}

// This holds of every layout that's found, even that of a literal which is wrong.
spec fn Notation.is_shaped(self, source: [u8], layout: Layout) -> Bool {
  Layout { start, whole_start, whole_end, fraction_end, exponent_end, .. } = layout
  first = fraction_end + if byte_at(source, fraction_end + 1) is '+' | '-' { 2 } else { 1 }
  whole_start == start + @prefix.size
    and @is_run(source, whole_start, whole_end, @base.radix)
    and (whole_end == fraction_end or byte_at(source, whole_end) == '.')
    and @is_run(source, whole_end + 1, fraction_end, @base.radix)
    and if fraction_end < exponent_end {
      @starts_exponent(source, fraction_end) and @is_run(source, first, exponent_end, 10)
    }
}

spec fn Notation.reading_of(self, source: [u8], layout: Layout) -> Reading {
  require layout.end <= source.size

  Reading { notation: self, layout, suffix: @suffix_in(source, layout) }
}

spec fn has_no_point(source: [u8], from: Int, to: Int) -> Bool {
  every at in from..to { byte_at(source, at) != '.' }
}

spec fn Notation.swallows_nothing(self, source: [u8], from: Size, to: Size) -> Bool {
  every at in from..to { not @starts_range_or_member(source, at) }
}
