// The declaration of what a language allows in a number literal.

part of numlit

// The digits after 9 are letters, in either case.
pub type Radix = Int where 2 <= it <= 36

// What a language allows. `Syntax {}` allows whole decimal numbers and nothing else.
pub data Syntax {
  bases: List<Base> = [Base { radix: 10 }],
  separators: Separators = Separators { characters: "" },
  points: Points = Points {},
  leading_zeros: LeadingZeros = :allowed,
  suffixes: List<Suffix> = [],
  unsuffixed: List<Unsuffixed> = [],
}

// One way to write numbers, such as hexadecimal after "0x".
pub data Base {
  radix: Radix,
  // Every spelling of the prefix, such as "0x" and "0X". The empty one stands for no prefix.
  prefixes: List<Text> = [""],
  fractions: Bool = false,
  exponent: Exponent = Exponent { markers: "" },
}

// An exponent is a marker, an optional sign and digits, which are decimal in every base.
pub data Exponent {
  // The letters that can start one, such as "eE".
  markers: Text,
  // Whether it's a power of 2, as in 0x1.8p3, and not a power of the radix.
  is_binary: Bool = false,
  // Whether a literal that has a point must have an exponent too.
  is_required: Bool = false,
}

// The characters that group digits. One may always stand between two digits, and the other fields
// allow more places.
pub data Separators {
  characters: Text,
  after_prefix: Bool = false,            // 0x_FF
  repeated: Bool = false,                // 1__000
  before_suffix: Bool = false,           // 255_u8
  trailing: Bool = false,                // After the last digit of any part, as in 1_
  before_exponent_digits: Bool = false,  // 1e_5 and 1e+_5
}

// What a point means when it isn't between two digits. Whatever is chosen here, the points of 1..5
// are never part of a literal.
pub data Points {
  leading: Bool = false,   // .5
  trailing: Bool = false,  // 1.
  // Whether a name after a point is a member, so that 1.max and 1.e5 both end after the 1. If not,
  // the name is read as more of the literal, as it is in C, unless no base has fractions.
  members: Bool = true,
}

// What a zero before another digit means in a decimal literal that has no prefix.
pub type LeadingZeros =
  | allowed           // 017 is 17.
  | octal             // 017 is 15, but 017.5 is 17.5, as in C and Go.
  | refused           // 017 and 017.5 are errors, as in JSON.
  | refused_if_whole  // 017 is an error, but 017.5 and 000 aren't, as in Python.

// Returns the radix of a literal's digits. This is the only code that decides what's octal. A
// leading zero only makes a whole number octal, so 017f is still 17.
fn LeadingZeros.radix_of(self, base: Base, form: Form, is_whole: Bool) -> Radix {
  if self == :octal and form == :leading_zero and is_whole { 8 } else { base.radix }
}

// A word at the end of a literal that gives it a type. Its case matters. Two may share a spelling
// if no literal could have both, as the L of C's 1L and that of 1.0L do.
pub data Suffix {
  text: Text,
  // Give either one type, or a list from which a literal gets the first that it fits.
  number_type: NumberType? = none,
  number_types: List<NumberType> = [],
  // The radixes that it may follow. If none are listed, it may follow any. What counts is the
  // literal's own radix, which is 8 if a leading zero makes it octal.
  radixes: List<Radix> = [],
  // Whether it may only follow a point or an exponent, as the f of C's 1.0f and 0x1p0f does.
  only_on_reals: Bool = false,
}

// The types for some literals that have no suffix, each of which gets the first that it fits.
pub data Unsuffixed {
  kind: LiteralKind,
  number_types: List<NumberType>,
  // These limit it just as they do a suffix.
  radixes: List<Radix> = [],
}

// A literal with no suffix is real if it has a point or an exponent.
pub type LiteralKind = whole | real

fn Unsuffixed.covers(self, kind: LiteralKind, radix: Radix) -> Bool {
  @kind == kind and (@radixes.is_empty() or @radixes.has(radix))
}

pub type Bits = Int where it >= 1

// `whole` and `real` have no limits, and a literal with no suffix and no list gets one of them.
// `float` is a lenient float of that size, and `float_of` is any float.
pub type NumberType =
  | whole
  | signed(Bits)
  | unsigned(Bits)
  | real
  | float(FloatSize)
  | float_of(FloatType)

pub data FloatType { format: FloatFormat, strictness: Strictness = :lenient }

// No float takes a literal that would round to infinity.
pub type Strictness =
  | lenient       // It takes all the rest.
  | nonvanishing  // It refuses one that isn't zero but rounds to zero.
  | exact         // It refuses any that needs rounding.

pub fn NumberType.is_whole(self) -> Bool {
  match self {
    :whole | :signed(_) | :unsigned(_) => true
    :real | :float(_) | :float_of(_) => false
  }
}

// Returns a sized float's format and strictness, however it was declared, and none for other types.
pub fn NumberType.float_type(self) -> FloatType? {
  match self {
    :whole | :signed(_) | :unsigned(_) | :real => none
    :float(size) => FloatType { format: :size(size) }
    :float_of(float) => float
  }
}
