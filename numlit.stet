// Scans the number literals of a language whose syntax you declare, and gives their exact values.
//
//     scanner = numlit.Scanner.new(numlit.Syntax {})
//     literal = scanner.scan("x = 42;", 4) else return

pub module

part syntax, audit, collisions, notations
part scanner, layout, suffixes, problems, reader, digits, scale, types
part literal, formats, rounding
part meaning, numbers, audited, grammar, laws
part proofs/layouts, proofs/names, proofs/readings, proofs/prefixes, proofs/separators
part proofs/nearest, proofs/lists

must only panic explicitly

import big
import unicode
