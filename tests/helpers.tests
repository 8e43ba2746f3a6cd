import numlit {
  Base, Exponent, Flaw, FloatFormat, Literal, NumberType, Points, Problem, ScanError, Scanner,
  Separators, Suffix, Syntax, audit,
}

// As in 0x1.8p3.
pub const hexadecimal_float = Base {
  radix: 16,
  prefixes: ["0x"],
  fractions: true,
  exponent: Exponent { markers: "p", is_binary: true, is_required: true },
}

// A language with a little of everything, for the tests in which several rules meet.
pub const sample = Syntax {
  bases: [
    Base { radix: 10, fractions: true, exponent: Exponent { markers: "eE" } },
    Base { radix: 16, prefixes: ["0x"] },
  ],
  separators: Separators { characters: "_" },
  points: Points { trailing: true },
  suffixes: [
    Suffix { text: "u8", number_type: :unsigned(8) },
    Suffix { text: "f32", number_type: :float(32), radixes: [10] },
  ],
}

pub fn real(text: Str) -> Suffix { Suffix { text, number_type: :real } }

// Scans the start of the source, and describes the outcome in a line, which has the text that was
// taken and then its value or its problem. A value's radix is shown unless it's 10.
pub fn describe(syntax: Syntax, source: Str) -> Text {
  scanner = Scanner.new(syntax)
  found = scanner.scan(source, 0) catch e {
    expect e.start == 0 and scanner.find_end(source, 0) == e.end
    return "{source[..e.end]}: {e.problem.name} at {e.at}"
  }

  expect scanner.find_end(source, 0) == found?.end
  literal = found else return "no literal"
  radix = if literal.radix == 10 { "" } else { "{literal.radix}#" }
  scale = if literal.scale.is_zero() { "" } else { " * {literal.scale_base}^{literal.scale}" }
  suffix = if literal.suffix.is_empty() { "" } else { " {literal.suffix}" }
  "{source[..literal.end]} = {radix}{literal.digits}{scale}{suffix}"
}

// Describes it with other separators in place of the declared ones.
pub fn separated(syntax: Syntax, separators: Separators, source: Str) -> Text {
  describe(Syntax { ..syntax, separators }, source)
}

pub fn error_in(scanner: Scanner, source: Str, at: Size) -> ScanError {
  _ = scanner.scan(source, at) catch e { return e }
  panic("{source} isn't refused")
}

// A minus at the start negates the literal.
pub fn literal_of(syntax: Syntax, source: Str) -> Literal {
  negated = source.starts_with("-")
  Scanner.new(syntax).scan(source, Int(negated), negated) else panic("there's a literal")
}

// Returns the type that the source gets, or the problem of one error over all of it.
pub fn outcome(syntax: Syntax, source: Str) -> Outcome {
  literal = literal_of(syntax, source) catch ScanError(e) {
    expect e.start == Int(source.starts_with("-")) and e.end == source.size
    return :refused(e.problem)
  }

  expect literal.end == source.size
  :typed(literal.number_type)
}

pub type Outcome = typed(NumberType) | refused(Problem)

// Describes a literal's bit pattern, and how it was rounded.
pub fn bits_of(literal: Literal, format: FloatFormat) -> Text {
  found = literal.float_bits(format) else return "none"
  "{found.pattern.to_radix(16).upper_ascii()} {found.rounding}"
}

// Describes each flaw that the audit finds by its kind, its subject and any example.
pub fn flaws(syntax: Syntax) -> Text { audit(syntax).map(describe_flaw).join(", ") }

fn describe_flaw(flaw: Flaw) -> Text {
  example = if flaw.example.is_empty() { "" } else { " {flaw.example}" }
  "{flaw.kind.name} {flaw.subject}{example}"
}
