// Gathers a declaration's rules by prefix, which is how the scanner and the audit use them.

part of numlit

// All the rules for the literals that begin with one prefix.
type Notation {
  prefix: Text,
  base: Base,
  separators: Separators,
  points: Points,
  leading_zeros: LeadingZeros,
  // Only those that apply to this base.
  suffixes: List<Suffix>,
  unsuffixed: List<Unsuffixed>,
  // If no base has fractions, then no point is ever part of a literal.
  language_has_fractions: Bool,
} where language_has_fractions or not base.fractions

fn notations_of(syntax: Syntax) -> List<Notation> {
  claim syntax.has_notations(result)

  language_has_fractions = syntax.bases.any(base => base.fractions)
  var notations = List<Notation>()
  for base in syntax.bases {
    for prefix in base.prefixes {
      is_plain_decimal = prefix.is_empty() and base.radix == 10
      leading_zeros: LeadingZeros = if is_plain_decimal { syntax.leading_zeros } else { :allowed }
      notations.push(Notation {
        prefix,
        base,
        separators: syntax.separators,
        points: syntax.points,
        leading_zeros,
        suffixes: syntax.suffixes.filter(suffix => suffix.applies_to(base, leading_zeros)),
        unsuffixed: syntax.unsuffixed,
        language_has_fractions,
      })
    }
  }

  notations
}
