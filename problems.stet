// What can be wrong with a literal, and the checks that find it.

part of numlit

// A literal that's refused. It runs from `start` up to `end`, where a lexer can carry on, and `at`
// is the place inside it to point to. All three are byte offsets in the source.
pub data ScanError { start: Size, end: Size, at: Size, problem: Problem }

pub table Problem | message: Str {
  bad_digit       | "this isn't a digit of the number's base"
  missing_digits  | "a digit is missing"
}

ScanError is Shown {
  fn text(self) -> Text { "bad number literal at byte {@at}: {@problem.message}" }
}

fn Layout.error(self, problem: Problem, at: Size) -> ScanError {
  ScanError { start: @start, end: @end, at, problem }
}

// Stray characters are reported first, since they often explain why something else is missing.
fn Notation.check_spelling(self, source: [u8], layout: Layout) fails ScanError {
  require layout.end <= source.size

  for at in layout.whole_start..layout.whole_end {
    if source[at].to_digit(@base.radix) is none { fail layout.error(:bad_digit, at) }
  }

  if layout.whole_end < layout.end { fail layout.error(:bad_digit, layout.whole_end) }
  if layout.whole_start == layout.whole_end { fail layout.error(:missing_digits, layout.whole_end) }
}
