// The declaration of what a language allows in a number literal.

part of numlit

// The digits after 9 are letters, in either case.
pub type Radix = Int where 2 <= it <= 36

// What a language allows. `Syntax {}` allows whole decimal numbers and nothing else.
pub data Syntax { bases: List<Base> = [Base { radix: 10 }] }

// One way to write numbers, such as hexadecimal after "0x".
pub data Base {
  radix: Radix,
  // Every spelling of the prefix, such as "0x" and "0X". The empty one stands for no prefix.
  prefixes: List<Text> = [""],
}
