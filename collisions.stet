// Finds the places where two rules of a declaration would claim the same text.

part of numlit

// The declaration mustn't have any mistakes, since this scans some literals by it.
fn collisions_in(syntax: Syntax) -> List<Flaw> {
  claim if result.is_empty() {
    are_apart(notations_of(syntax)) and every notation in notations_of(syntax) {
      if notation.is_well_formed() { notation.is_unambiguous() }
    }
  }

  claim if result.is_empty() {
    every notation in notations_of(syntax) { notation.has_no_rival_lists() }
  }

  notations = notations_of(syntax)
  var flaws = List<Flaw>()
  for index, notation in notations {
    invariant if flaws.is_empty() {
      every i in 0..index {
        if notations[i].is_well_formed() { notations[i].is_unambiguous() }
      }
    }

    invariant if flaws.is_empty() {
      every i in 0..index {
        every j in 0..i { notations[j].is_apart_from(notations[i]) }
      }
    }

    invariant if flaws.is_empty() {
      every i in 0..index { notations[i].has_no_rival_lists() }
    }

    flaws.append(notation.inner_collisions())
    for earlier in notations[..index] {
      if earlier.prefix == notation.prefix {
        flaws.push(Flaw { kind: :repeated_prefix, subject: notation.prefix })
      } else if (earlier.collision_with(notation) else notation.collision_with(earlier))
          is some(flaw) {
        flaws.push(flaw)
      }
    }
  }

  // A base with two prefixes would otherwise report everything twice.
  without_repeats(flaws)
}

fn without_repeats(flaws: [Flaw]) -> List<Flaw> {
  claim result.is_empty() == flaws.is_empty()

  var seen = Set<(FlawKind, Text)>(), kept = List<Flaw>()
  for index, flaw in flaws {
    invariant if index == 0 { seen.is_empty() and kept.is_empty() } else { not kept.is_empty() }

    if seen.add((flaw.kind, flaw.subject)) { kept.push(flaw) }
  }

  kept
}

// Returns the collisions among the rules for one prefix.
fn Notation.inner_collisions(self) -> List<Flaw> {
  claim if result.is_empty() and @is_well_formed() { @is_unambiguous() }
  claim if result.is_empty() { @has_no_rival_lists() }

  var flaws = List<Flaw>()
  if @prefix.bytes.any(byte => @separators.characters.bytes.has(byte)) {
    flaws.push(Flaw { kind: :prefix_has_separator, subject: @prefix })
  }

  for marker in @base.exponent.markers.bytes {
    if marker.to_digit(@base.radix) is not none {
      subject = "{Char(marker)}"
      flaws.push(Flaw { kind: :marker_is_digit, subject, example: "{@prefix}1{subject}1" })
    }
  }

  if @points.members and @base.radix > 10 and @base.may_end_in_fraction() {
    flaws.push(Flaw {
      kind: :fraction_is_member,
      subject: "{@base.radix}",
      example: "{@prefix}1.a",
    })
  }

  for index, suffix in @suffixes {
    if @suffixes[..index].any(earlier => @are_rivals(earlier, suffix)) {
      flaws.push(Flaw { kind: :repeated_suffix, subject: suffix.text })
    }

    if @suffix_collision(suffix) is some(flaw) { flaws.push(flaw) }
  }

  for form in Form.all {
    if @list_collision(form) is some(flaw) { flaws.push(flaw) }
  }

  flaws
}

// Looks for two lists that both cover the numbers of this form that have no suffix.
fn Notation.list_collision(self, form: Form) -> Flaw? {
  kind: LiteralKind = if form == :real { :real } else { :whole }
  radix = @leading_zeros.radix_of(@base, form, kind == :whole)
  if not @has_form(form) or @count_lists(kind, radix) <= 1 { return none }
  Flaw { kind: :repeated_list, subject: name_of_literals(kind, [radix]) }
}

fn Notation.count_lists(self, kind: LiteralKind, radix: Radix) -> Int {
  @unsuffixed.count(list => list.covers(kind, radix))
}

// Says whether one literal could have either suffix. C's two Ls aren't rivals, since one only
// follows a whole number and the other only a real.
fn Notation.are_rivals(self, one: Suffix, other: Suffix) -> Bool {
  one.text == other.text
    and Form.all.any(
      form => @has_form(form) and @may_follow(one, form) and @may_follow(other, form)
    )
}

fn Base.may_end_in_fraction(self) -> Bool { @fractions and not @exponent.is_required }

fn Notation.suffix_collision(self, suffix: Suffix) -> Flaw? {
  claim if @is_well_formed() and is_suffix_word(suffix.text) {
    (result is none) == @stands_apart(suffix)
  }

  text = suffix.text
  if @is_separator_at(text, 0) { return Flaw { kind: :suffix_has_separator, subject: text } }

  // If it can only follow an exponent, no letter is a digit or a marker there.
  if suffix.only_on_reals and not @base.may_end_in_fraction() { return none }

  number = @number_before(suffix)
  if is_digit_at(text, 0, @base.radix) {
    return Flaw { kind: :suffix_is_digit, subject: text, example: "{number}{text}" }
  }

  if not @is_marker_at(text, 0) { return none }
  if text.size == 1 {
    return Flaw { kind: :suffix_is_exponent, subject: text, example: "{number}{text}+1" }
  }

  if not is_digit_at(text, @skip_separators_if_exponent_allows(text, 1), 10) { return none }
  Flaw { kind: :suffix_is_exponent, subject: text, example: "{number}{text}" }
}

// Returns a number that the suffix may follow, to use in an example.
fn Notation.number_before(self, suffix: Suffix) -> Text {
  if suffix.only_on_reals { return "{@prefix}1.0" }
  if @may_follow(suffix, :whole) { "{@prefix}1" } else { "{@prefix}01" }
}

// Looks for a literal of ours that would be taken by a notation with a longer prefix, as the prefix
// 0b takes the literal 0b from a language with the suffix b.
fn Notation.collision_with(self, longer: Notation) -> Flaw? {
  claim if result is none { @is_unhidden_by(longer) }

  if not longer.prefix.starts_with(@prefix) { return none }

  endings = @endings()
  for index, ending in endings {
    invariant if @is_sound() and longer.is_sound() and longer.prefix.size > 0 {
      every earlier in endings[..index] { not @loses(longer, earlier) }
    }

    example = "{longer.prefix}{ending}"
    prove example.bytes == longer.prefix.bytes + ending.bytes
    proof if longer.is_sound() and longer.prefix.size > 0 and longer.takes(example) {
      longer.starts_if_it_takes(example)
    }

    if longer.starts_at(example, 0) and @accepts(example) {
      return Flaw { kind: :prefix_hides_literal, subject: longer.prefix, example }
    }
  }

  none
}

// Says whether all of the text is a correctly spelled literal.
fn Notation.accepts(self, text: [u8]) -> Bool {
  claim every reading: Reading {
    if @is_sound() and reading.notation == self and reading.covers(text) { result }
  } by {
    reading.is_read(text)
  }

  if not @starts_at(text, 0) { return false }

  layout = @layout(text, 0)
  literal = @read(text, layout, @suffix_in(text, layout), false) catch _ { return false }
  literal.end == text.size
}

// A prefix has no point, sign or separator. So if it's the start of one of our literals, it needs
// at most a digit, a fraction, an exponent, or all or part of a suffix to finish that.
fn Notation.endings(self) -> List<Text> {
  claim if @is_well_formed() { @has_endings(result) }

  var endings: List<Text> = ["", "0", ".0"]
  for marker in @base.exponent.markers.bytes { endings.push("{Char(marker)}0") }
  for suffix in @suffixes { endings.append(rests_of(suffix.text)) }

  endings
}

// Returns what's left of the text from each of its characters on.
fn rests_of(text: Str) -> List<Text> {
  claim has_rests(result, text, text.size)

  var rests = List<Text>()
  for at in 0..text.size {
    if text.slice(at, text.size) is some(rest) { rests.push(rest) }
  }

  rests
}
