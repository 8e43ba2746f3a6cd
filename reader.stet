// Turns the text of a literal into its value, once its layout has been found.

part of numlit

// Reads a literal, and leaves it unsized.
fn Notation.read(
  self,
  source: [u8],
  layout: Layout,
  suffix: read Suffix?,
  is_negative: Bool,
) -> Literal fails ScanError {
  require layout.end <= source.size
  proved require suffix == @suffix_in(source, layout)

  claim if fails ScanError(error) { error.start == layout.start and error.end == layout.end }
  claim if fails ScanError(error) { error.start <= error.at <= error.end }
  claim if fails ScanError(error) { not error.problem.is_misfit() }
  claim if succeeds {
    result.start == layout.start
      and result.end == layout.end
      and result.digits.bytes == digits_of(source[layout.whole_start..layout.fraction_end])
      and is_exact_scale(
        result.scale.value(),
        result.scale_base,
        @base.radix,
        source[layout.whole_end..layout.fraction_end],
        source[layout.fraction_end..layout.exponent_end],
      )
  }

  claim if succeeds {
    every digit in result.digits.bytes { digit_of(digit) < result.radix }
  }

  claim if succeeds {
    result.scale_base == if @base.exponent.is_binary { 2 } else { @base.radix }
  }

  claim if succeeds and result.is_whole() { result.scale.value() == 0 }
  claim if succeeds and result.radix != @base.radix {
    @leading_zeros == :octal and result.radix == 8 and result.is_whole()
  }

  spec reading = @reading_of(source, layout)
  claim if succeeds { reading.gives(source, result) }
  claim if succeeds
      and @is_well_formed()
      and @is_shaped(source, layout)
      and @starts_at(source, layout.start) {
    reading.is_valid(source)
  }

  claim if @is_well_formed() and reading.is_valid(source) { succeeds }

  @check_spelling(source, layout, suffix)
  is_whole = layout.is_whole_with(suffix)
  Literal {
    start: layout.start,
    end: layout.end,
    is_negative,
    digits: digits_in(source[layout.whole_start..layout.fraction_end]),
    radix: @leading_zeros.radix_of(@base, layout.form(source), is_whole),
    scale_base: @base.scale_base(),
    scale: @base.scale(
      fraction: source[layout.whole_end..layout.fraction_end],
      exponent: source[layout.fraction_end..layout.exponent_end],
    ),
    number_type: if is_whole { :whole } else { :real },
    suffix: suffix?.text else "",
  }
}
