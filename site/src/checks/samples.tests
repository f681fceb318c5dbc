// Notepads and helpers that the tests of the checks share.
import ../notation/compiler { Grammar }
import ../pictures/helpers { Counted, counted }
import ./comparisons { Comparison, compare_with }
import ./lookups { Answer, look_up }

pub const words = """
  Word = Any "ab" Any
  Any = ("a" | "b")*
  Good = "b"* "a"+ "b" Any
  Bad = "a"+ "b" Any
  """

pub const sums = `Sum = "1" | Sum "+" Sum`

pub const brackets = "Word = empty | \"(\" Word \")\" Word\nsize \")\" = 0"

// Two tries at the words with as many letters a as b.
pub const balanced = """
  S = empty | "a" S "b" S | "b" S "a" S
  M = empty | "a" M "b" | "b" M "a" | "ab" M | "ba" M | M "ab" | M "ba"
  """

// Looks in the notepad's first definition, unless another is named.
pub fn answer_in(text: Str, typed: Str, name: Str = "") -> Answer {
  Counted { notes, grammar, exhibit, .. } = counted(text, name: name, largest: 0)
  look_up(notes, grammar, exhibit.counts.finite, typed)
}

// The grammar is that of `name`, since the comparison has only the other's.
pub fn compared(text: Str, name: Str, other: Str, largest: Size) -> (Grammar, Comparison) {
  Counted { notes, grammar, exhibit, .. } = counted(text, name: name, largest: largest)
  (grammar, compare_with(notes, grammar, exhibit, other, largest))
}
