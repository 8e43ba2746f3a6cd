// Checks a declaration before it's used.

part of numlit

// Something that's wrong with a declaration. The subject is the prefix, suffix, separator or marker
// at fault, the radix of the base, or the literals that a list is for. If one text has two
// readings, the example shows it.
pub data Flaw { kind: FlawKind, subject: Text, example: Text = "" }

pub table FlawKind     | noun: Str           | complaint: Str {
  bad_prefix           | "prefix"            | "must start with a digit or a symbol, and be visible ASCII with no . + or -"
  bad_separator        | "separator"         | "must be an ASCII symbol other than . + or -"
  bad_marker           | "exponent marker"   | "must be an ASCII letter"
  bad_suffix           | "suffix"            | "must be a word that doesn't start with 0 to 9"
  unusable_suffix      | "suffix"            | "can't follow any literal"
  unusable_base        | "base"              | "has an empty list of prefixes"
  missing_marker       | "base"              | "requires an exponent, but has no marker for one"
  bad_binary_exponent  | "base"              | "has a binary exponent, but isn't a power of 2"
  repeated_prefix      | "prefix"            | "is declared twice"
  repeated_suffix      | "suffix"            | "is declared twice for one base"
  prefix_hides_literal | "prefix"            | "is also the start of a literal with a shorter prefix, or none"
  prefix_has_separator | "prefix"            | "contains a digit separator"
  suffix_has_separator | "suffix"            | "starts with a digit separator"
  suffix_is_digit      | "suffix"            | "starts with a digit of a base that it may follow"
  suffix_is_exponent   | "suffix"            | "is also the start of an exponent"
  marker_is_digit      | "exponent marker"   | "is also a digit of its base"
  fraction_is_member   | "base"              | "has fractions that could also be members"
  empty_list           | "list of types for" | "is empty"
  mixed_list           | "list of types for" | "has both whole and real types"
  type_and_list        | "suffix"            | "has both a type and a list of types"
  wrong_kind_of_list   | "list of types for" | "has types of the other kind"
  repeated_list        | "list of types for" | "is declared twice"
}

Flaw is Shown {
  fn text(self) -> Text {
    example = if @example.is_empty() { "" } else { ", as in {@example}" }
    "the {@kind.noun} `{@subject}` {@kind.complaint}{example}"
  }
}

// The failure of `Scanner.new`, which has all that `audit` found.
pub data FlawedSyntax { flaws: List<Flaw> }

FlawedSyntax is Shown {
  fn text(self) -> Text { @flaws.map(flaw => "{flaw}").join("; ") }
}

// Returns what's wrong with a declaration, which is nothing if a scanner can be made from it.
// Collisions between its rules are only looked for once each rule makes sense by itself.
pub fn audit(syntax: Syntax) -> List<Flaw> {
  mistakes = mistakes_in(syntax)
  if mistakes.is_empty() { collisions_in(syntax) } else { mistakes }
}

fn mistakes_in(syntax: Syntax) -> List<Flaw> {
  claim if result.is_empty() {
    (every base in syntax.bases { base.is_well_formed() })
      and are_symbols(syntax.separators.characters)
      and every suffix in syntax.suffixes { is_suffix_word(suffix.text) }
  }

  claim if result.is_empty() {
    (every suffix in syntax.suffixes { are_of_kind(suffix.listed_types(), suffix.is_whole()) })
      and every list in syntax.unsuffixed { are_of_kind(list.number_types, list.kind == :whole) }
  }

  var flaws = List<Flaw>()
  for base in syntax.bases { flaws.append(base.mistakes()) }

  for character in syntax.separators.characters.chars {
    invariant if flaws.is_empty() and are_symbols(_rest) {
      are_symbols(syntax.separators.characters)
    }

    is_symbol = is_free_character(character) and character is not '0'..='9' | 'a'..='z' | 'A'..='Z'
    if not is_symbol {
      flaws.push(Flaw { kind: :bad_separator, subject: "{character}" })
    }
  }

  notations = notations_of(syntax)
  for suffix in syntax.suffixes {
    if not is_suffix_word(suffix.text) {
      flaws.push(Flaw { kind: :bad_suffix, subject: suffix.text })
    } else if suffix.type_mistake() is some(kind) {
      flaws.push(Flaw { kind, subject: suffix.text })
    } else if not notations.any(notation => notation.can_use(suffix)) {
      flaws.push(Flaw { kind: :unusable_suffix, subject: suffix.text })
    }
  }

  for list in syntax.unsuffixed {
    if list.mistake() is some(kind) {
      flaws.push(Flaw { kind, subject: name_of_literals(list.kind, list.radixes) })
    }
  }

  flaws
}

fn name_of_literals(kind: LiteralKind, radixes: [Radix]) -> Text {
  if radixes.is_empty() { return "{kind} literals" }
  "{kind} literals of radix {radixes.map(radix => "{radix}").join(" or ")}"
}

fn Unsuffixed.mistake(self) -> FlawKind? {
  if mistake_in_list(@number_types) is some(kind) { return kind }
  if @number_types[0].is_whole() == (@kind == :whole) { none } else { :wrong_kind_of_list }
}

fn Suffix.type_mistake(self) -> FlawKind? {
  if @number_type is not none and not @number_types.is_empty() { return :type_and_list }
  @with_types(mistake_in_list)
}

fn mistake_in_list(number_types: [NumberType]) -> FlawKind? {
  first = number_types.first() else return :empty_list
  if number_types.all(other => other.is_whole() == first.is_whole()) { none } else { :mixed_list }
}

fn Base.mistakes(self) -> List<Flaw> {
  claim if result.is_empty() { @is_well_formed() }

  var flaws = List<Flaw>()
  if @prefixes.is_empty() {
    flaws.push(Flaw { kind: :unusable_base, subject: "{@radix}" })
  }

  for index, prefix in @prefixes {
    invariant if flaws.is_empty() {
      every earlier in @prefixes[..index] { are_free(earlier) }
    }

    // One that starts as a name does would take names away from the language.
    is_like_name = prefix.get(0) is some('a'..='z' | 'A'..='Z' | '_')
    if is_like_name or not prefix.bytes.all(byte => is_free_character(Char(byte))) {
      flaws.push(Flaw { kind: :bad_prefix, subject: prefix })
    }
  }

  for marker in @exponent.markers.chars {
    invariant if flaws.is_empty() and are_letters(_rest) { are_letters(@exponent.markers) }

    if marker is not 'a'..='z' | 'A'..='Z' {
      flaws.push(Flaw { kind: :bad_marker, subject: "{marker}" })
    }
  }

  if @exponent.is_required and @exponent.markers.is_empty() {
    flaws.push(Flaw { kind: :missing_marker, subject: "{@radix}" })
  }

  if @scale_step() is none {
    flaws.push(Flaw { kind: :bad_binary_exponent, subject: "{@radix}" })
  }

  flaws
}

// The point and the signs already have a meaning in a literal.
fn is_free_character(character: Char) -> Bool {
  character is '!'..='~' and character is not '.' | '+' | '-'
}

fn is_suffix_word(text: [u8]) -> Bool {
  not text.is_empty() and not is_digit_at(text, 0, 10) and name_end(text, 0) == text.size
}

fn Notation.can_use(self, suffix: Suffix) -> Bool {
  Form.all.any(form => @has_form(form) and @may_follow(suffix, form))
}

fn Notation.has_form(self, form: Form) -> Bool {
  form != :real or @base.fractions or not @base.exponent.markers.is_empty()
}
