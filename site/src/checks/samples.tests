// Notepads that the tests of the checks share.

pub const words = """
  Word = Any "ab" Any
  Any = ("a" | "b")*
  Good = "b"* "a"+ "b" Any
  Bad = "a"+ "b" Any
  """

pub const sums = `Sum = "1" | Sum "+" Sum`

pub const brackets = "Word = empty | \"(\" Word \")\" Word\nsize \")\" = 0"
