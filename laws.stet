// Rules that are about more than one call. None of this is compiled.

part of numlit

// If a declaration passes its audit, no text is a literal in two ways.
pub proof fn no_literal_has_two_readings(scanner: Scanner, source: Str, at: Size) {
  claim every one: Reading {
    every other: Reading {
      if scanner.allows(source, at, one)
          and scanner.allows(source, at, other)
          and one.layout.end == other.layout.end {
        one == other
      }
    }
  } by {
    scanner.reads_one_way(source, at, one, other)
  }
}

// find_end's claims are about any literal. These show that they cover the two plainest cases.
pub proof fn a_range_or_a_member_ends_a_literal(syntax: Syntax) {
  require any base in syntax.bases { base.prefixes.has("") }

  claim if Scanner.new(syntax) returns scanner { scanner.find_end("1..5", 0) == 1 }
  claim if syntax.points.members and Scanner.new(syntax) returns scanner {
    scanner.find_end("1.max", 0) == 1
  }
}
