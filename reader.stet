// Turns the text of a literal into its value, once its layout has been found.

part of numlit

// Reads a literal, and leaves it unsized.
fn Notation.read(
  self,
  source: [u8],
  layout: Layout,
  suffix: read Suffix?,
  is_negative: Bool,
) -> Literal fails ScanError {
  require layout.end <= source.size
  proved require suffix == @suffix_in(source, layout)

  // It reads just what the grammar allows, and gives what's written.
  spec reading = @reading_of(source, layout)
  claim if @is_well_formed() and reading.is_valid(source) { succeeds }
  claim if succeeds
      and @is_well_formed()
      and @is_shaped(source, layout)
      and @starts_at(source, layout.start) {
    reading.is_valid(source)
  }

  claim if succeeds { reading.gives(source, result) }
  claim if succeeds and result.is_whole() { result.scale.value() == 0 }
  claim if succeeds {
    every digit in result.digits.bytes { digit_of(digit) < result.radix }
  }

  claim if fails ScanError(error) {
    layout.start == error.start <= error.at <= error.end == layout.end
      and not error.problem.is_misfit()
  }

  @check_spelling(source, layout, suffix)
  is_whole = layout.is_whole_with(suffix)
  Literal {
    start: layout.start,
    end: layout.end,
    is_negative,
    digits: digits_in(source[layout.whole_start..layout.fraction_end]),
    radix: @leading_zeros.radix_of(@base, layout.form(source), is_whole),
    scale_base: @base.scale_base(),
    scale: @base.scale(
      fraction: source[layout.whole_end..layout.fraction_end],
      exponent: source[layout.fraction_end..layout.exponent_end],
    ),
    number_type: if is_whole { :whole } else { :real },
    suffix: suffix?.text else "",
  }
}
