// Notepads that the tests of the checks share.

pub const words = """
  Word = Any "ab" Any
  Any = ("a" | "b")*
  Good = "b"* "a"+ "b" Any
  Bad = "a"+ "b" Any
  """

pub const sums = `Sum = "1" | Sum "+" Sum`

pub const brackets = "Word = empty | \"(\" Word \")\" Word\nsize \")\" = 0"

// Two tries at the words with as many letters a as b.
pub const balanced = """
  S = empty | "a" S "b" S | "b" S "a" S
  M = empty | "a" M "b" | "b" M "a" | "ab" M | "ba" M | M "ab" | M "ba"
  """
