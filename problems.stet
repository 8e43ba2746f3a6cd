// What can be wrong with a literal, and the checks that find it.

part of numlit

// A literal that's refused. It runs from `start` up to `end`, where a lexer can carry on, and `at`
// is the place inside it to point to. All three are byte offsets in the source.
pub data ScanError { start: Size, end: Size, at: Size, problem: Problem }

pub table Problem     | message: Str {
  bad_digit           | "this isn't a digit of the number's base"
  missing_digits      | "a digit is missing"
  misplaced_separator | "a digit separator isn't allowed here"
  misplaced_point     | "a point isn't allowed here"
  missing_exponent    | "a number with a point needs an exponent in this base"
  unknown_suffix      | "this isn't a suffix that the number can have"
  not_whole           | "this suffix is only for a number with no point or exponent"
  not_real            | "this suffix is only for a number with a point or an exponent"
  out_of_range        | "the number doesn't fit in its type"
  leading_zero        | "a number can't start with an extra zero"
  too_small           | "the number would round to zero in its type"
  inexact             | "the number would have to be rounded in its type"
}

ScanError is Shown {
  fn text(self) -> Text { "bad number literal at byte {@at}: {@problem.message}" }
}

fn Layout.error(self, problem: Problem, at: Size) -> ScanError {
  ScanError { start: @start, end: @end, at, problem }
}

// Decides which problem a misspelled literal gets, which is the first that's found here. Stray
// characters come first, since they often explain why something else is missing.
fn Notation.check_spelling(self, source: [u8], layout: Layout, suffix: read Suffix?)
    fails ScanError {
  require layout.end <= source.size

  claim if fails ScanError(error) {
    layout.start == error.start <= error.at <= error.end == layout.end
  }

  claim if succeeds {
    has_only_digits_of(@base.radix, source[layout.whole_start..layout.fraction_end])
  }

  claim if succeeds and layout.is_real() and suffix is some(found) { not found.is_whole() }

  spec reading = Reading { notation: self, layout, suffix }
  claim if succeeds and @is_well_formed() and @is_shaped(source, layout) {
    reading.has_valid_whole(source)
  }

  claim if succeeds and @is_well_formed() and @is_shaped(source, layout) {
    reading.has_valid_fraction(source)
  }

  claim if succeeds and @is_well_formed() and @is_shaped(source, layout) {
    reading.has_valid_exponent(source)
  }

  claim if succeeds { @allows_zeros(source, layout, reading.is_whole()) }
  claim if @is_well_formed() and reading.is_valid(source) { succeeds }

  if find_bad_digit(source, layout.whole_start, layout.fraction_end, @base.radix) is some(at) {
    fail layout.error(:bad_digit, at)
  }

  if @find_misplaced_point(source, layout) is some(at) { fail layout.error(:misplaced_point, at) }
  if layout.exponent_end < layout.end and suffix is none { fail @tail_error(source, layout) }
  @check_parts(source, layout, suffix)
}

// This is the only code that blames a point.
fn Notation.find_misplaced_point(self, source: [u8], layout: Layout) -> Size? {
  require layout.end <= source.size
  claim if result is some(point) { layout.start <= point < layout.end }

  if layout.has_point() and not @base.fractions { return layout.whole_end }  // 0b1.1

  point = layout.exponent_end + try source[layout.exponent_end..layout.end].find('.')
  if point == layout.exponent_end { return point }  // 1.2.3

  // After a word, it's only to blame if all before it is spelled correctly, as in 1u8.0. So 1u7.0
  // and 1.0u8.0 are left for `tail_error`, which blames the word.
  before = Layout { ..layout, end: point }
  @check_parts(source, before, try @suffix_in(source, before)) catch _ { return none }
  point
}

// Says what's wrong with the characters that are left over after the number.
fn Notation.tail_error(self, source: [u8], layout: Layout) -> ScanError {
  at = layout.exponent_end
  if @is_separator_at(source, at) { return layout.error(:misplaced_separator, at) }
  if @is_marker_at(source, at) and not layout.has_exponent() {
    next = @skip_separators_if_exponent_allows(source, at + 1)
    if is_sign_at(source, next) { return layout.error(:misplaced_separator, at + 1) }  // 1e_+5
    if next == layout.end { return layout.error(:missing_digits, next) }
    if @is_separator_at(source, next) { return layout.error(:misplaced_separator, next) }
  }

  is_like_suffix = @suffixes.any(suffix => suffix.text.get(0) == source.get(at))
  layout.error(if is_like_suffix { :unknown_suffix } else { :bad_digit }, at)
}

// Checks how the parts are put together, in a literal that has no stray characters.
fn Notation.check_parts(self, source: [u8], layout: Layout, suffix: read Suffix?) fails ScanError {
  require layout.end <= source.size

  if @find_missing_digit(source, layout) is some(at) { fail layout.error(:missing_digits, at) }
  if layout.has_point() and @base.exponent.is_required and not layout.has_exponent() {
    fail layout.error(:missing_exponent, layout.fraction_end)
  }

  @check_separators(source, layout, layout.whole_start, layout.whole_end)
  if layout.has_point() {
    @check_separators(source, layout, layout.whole_end + 1, layout.fraction_end)
  }

  if layout.has_exponent() and @exponent_digits_start(source, layout.fraction_end) is some(first) {
    @check_separators(source, layout, first, layout.exponent_end)
  }

  if suffix is some(found) and @suffix_problem(found, layout.form(source)) is some(problem) {
    fail layout.error(problem, layout.exponent_end)
  }

  @check_leading_zero(source, layout, suffix)
}

fn Notation.check_leading_zero(self, source: [u8], layout: Layout, suffix: read Suffix?)
    fails ScanError {
  require layout.end <= source.size
  proved require not (layout.is_real() and layout.is_whole_with(suffix))
  claim if has_only_digits_of(@base.radix, source[layout.whole_start..layout.fraction_end]) {
    succeeds == @allows_zeros(source, layout, layout.is_whole_with(suffix))
  }

  if not layout.starts_with_leading_zero(source) { return }

  is_whole = layout.is_whole_with(suffix)
  whole = source[layout.whole_start..layout.whole_end]
  match @leading_zeros {
    :allowed => {}
    :refused => fail layout.error(:leading_zero, layout.start)
    :refused_if_whole => if is_whole and whole.any(byte => byte is '1'..='9') {
      fail layout.error(:leading_zero, layout.start)
    }
    :octal => {
      radix = @leading_zeros.radix_of(@base, layout.form(source), is_whole)
      if find_bad_digit(source, layout.whole_start, layout.whole_end, radix) is some(at) {
        fail layout.error(:bad_digit, at)
      }
    }
  }
}

fn Notation.suffix_problem(self, suffix: Suffix, form: Form) -> Problem? {
  is_whole = suffix.is_whole()
  if is_whole and form == :real { return :not_whole }
  if suffix.only_on_reals and form != :real { return :not_real }

  radix = @leading_zeros.radix_of(@base, form, is_whole)
  if suffix.allows_radix(radix) { none } else { :unknown_suffix }
}

fn Notation.find_missing_digit(self, source: [u8], layout: Layout) -> Size? {
  require layout.end <= source.size

  has_whole = source[layout.whole_start..layout.whole_end].any(is_alphanumeric)
  has_fraction = source[layout.whole_end..layout.fraction_end].any(is_alphanumeric)
  is_leading_point = @points.leading and layout.whole_start == layout.whole_end and has_fraction
  if not has_whole and not is_leading_point { return layout.whole_end }

  // If literals have members, not even a suffix may follow a trailing point.
  may_trail = @points.trailing and (layout.fraction_end == layout.end or not @points.members)
  if layout.has_point() and not has_fraction and not may_trail { return layout.fraction_end }

  exponent = source[layout.fraction_end..layout.exponent_end]
  if layout.has_exponent() and not exponent[1..].any(is_alphanumeric) { return layout.exponent_end }
  none
}

fn find_bad_digit(source: [u8], from: Size, to: Size, radix: Radix) -> Size? {
  require from <= to <= source.size
  claim if result is none { has_only_digits_of(radix, source[from..to]) }
  claim (result is none) == every at in from..to { not radix <= digit_at(source, at) < 36 }

  for at in from..to {
    if is_alphanumeric(source[at]) and source[at].to_digit(radix) is none { return at }
  }

  none
}

// Checks the separators among the digits that run between two offsets.
fn Notation.check_separators(self, source: [u8], layout: Layout, from: Size, to: Size)
    fails ScanError {
  require to <= source.size
  claim succeeds == every at in from..to {
    not @is_separator(byte_at(source, at)) or @is_separator_place(source, layout, from, to, at)
  }

  may_lead = (@separators.after_prefix and from == layout.whole_start)
    or (@separators.before_exponent_digits and from > layout.fraction_end)
  is_before_suffix = to == layout.exponent_end and to < layout.end
  may_trail = @separators.trailing or (@separators.before_suffix and is_before_suffix)

  var repeat_at = -1  // A separator at this offset would follow another.
  for at in from..to {
    invariant repeat_at <= at
      and (repeat_at == at) == (at > from and @is_separator_at(source, at - 1))

    if not @is_separator_at(source, at) { continue }

    is_misplaced = (at == from and not may_lead)
      or (at == to - 1 and not may_trail)
      or (at == repeat_at and not @separators.repeated)
    if is_misplaced { fail layout.error(:misplaced_separator, at) }
    repeat_at = at + 1
  }
}
