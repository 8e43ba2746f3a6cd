// A literal that has been scanned.

part of numlit

pub type Literal {
  // The literal runs from this byte offset in the source up to `end`.
  pub readonly start: Size,
  pub readonly end: Size,
  // The digits as they were written, without the point or any separators.
  pub readonly digits: Text,
  pub readonly radix: Radix,
  // The value is the digits, read as a whole number, times `scale_base` to the power `scale`. That
  // base is 2 if the exponent is declared as binary, and otherwise it's the radix.
  pub readonly scale_base: Radix,
  pub readonly scale: big.Integer,
  pub readonly number_type: NumberType,
  // This is empty if the literal has none.
  pub readonly suffix: Text,
}
