import ./figures { Figure }
import ./helpers { Counted, counted }

fn outcome(text: Str) -> Text {
  Counted { grammar, search: found, .. } = counted(text)
  twins = found.twins else return "none below {found.clear_sizes}"
  "{Figure.of(grammar, twins.one).spelled()} at {twins.size}"
}

test "the smallest object that's built twice is found" {
  expect outcome(`S = "1" | S "+" S`) == "1+1+1 at 5"
  expect outcome(`W = "a"* "a"*`) == "a at 1"
  expect outcome(`W = empty | "a"?`) == "ε at 0"
  expect outcome("T = n(T* T*)") == "n(n) at 2"
  expect outcome("S = ([1] | [1] [1])*") == "[1][1] at 2"
  expect outcome(`W = ("aaaaa" | "aaaaaaa")*`) == "{"a".repeat(12)} at 12"
}

test "objects that only look alike aren't twins" {
  expect outcome("S = [2] | [1] [1] | [2 red]") == "none below 31"
  expect outcome(`S = a | "a" | ab | a b | a(b) | (a, b)`) == "none below 31"
  expect outcome("T = n(a?, a?)") == "none below 31"
}

test "the search stops before a size that it can't finish" {
  // Sizes 0 to 11 have 4095 words in all, and size 12 has 4096 more.
  expect outcome(`W = ("a" | "b")*`) == "none below 12"
}

test "the search looks at up to 6,000 constructions, and no more" {
  definitions = "B = a | b | c | d | e | f\nD = B | g | h | i | j"
  expect outcome("A = B D D D\n{definitions}") == "none below 31"
  expect outcome("A = B D D D | x\n{definitions}") == "none below 4"
}

test "(a, aa) and (aa, a) are different pairs" {
  expect outcome("P = (W, W)\nW = \"a\"+") == "none below 31"
  expect outcome("P = (w(W), w(W))\nW = \"a\"+") == "none below 31"
}

test "a pair that's built twice is still found, and so is a node whose commas make no difference" {
  expect outcome(`P = ("a"+ "a"+, "b")`) == "•(a, a, a; b) at 4"
  expect outcome("T = n(a, a) | n(a^2)") == "n(a, a) at 3"
}
