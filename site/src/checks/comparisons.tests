import ../pictures/figures { Figure }
import ./samples { answer_in, balanced, compared, sums, words }

fn listing(grammar: Grammar, only: Surplus) -> Text {
  "{only.count} ({only.drawn.map(one => Figure.of(grammar, one).spelled()).sorted().join(" ")})"
}

fn said(text: Str, name: Str, other: Str, largest: Size = 30) -> Text {
  (our_grammar, comparison) = compared(text, name, other, largest)
  match comparison {
    :missing => "missing"
    :refused => "refused"
    :compared(their_grammar, likeness) => {
      (ours, theirs) = likeness.difference else return "same below {likeness.equal_sizes}"
      "at {likeness.equal_sizes}: {listing(our_grammar, ours)}, {listing(their_grammar, theirs)}"
    }
  }
}

test "a mended definition builds the same objects, and a spoiled one doesn't" {
  set_time_limit(120s)
  expect said(words, "Word", "Good") == "same below 11"
  expect said(words, "Good", "Word") == "same below 11"
  expect said(words, "Word", "Bad") == "at 3: 1 (bab), 0 ()"
  expect said(words, "Bad", "Word") == "at 3: 0 (), 1 (bab)"
  expect said(words, "Word", "Any") == "at 0: 0 (), 1 (ε)"
}

test "equal counts can hide different objects, and different counts the same ones" {
  expect said("A = (\"b\" | \"ab\")* \"a\"?\nB = (\"a\" | \"ba\")* \"b\"?", "A", "B")
    == "at 2: 1 (bb), 1 (aa)"
  text = "{sums}\nOnce = \"1\" \"+1\"*"
  expect said(text, "Sum", "Once") == "same below 19"
  expect said(text, "Sum", "Once", largest: 10) == "same below 11"
}

test "objects are counted once each, and twelve different ones are drawn" {
  (our_grammar, comparison) = compared("X = (\"a\" | \"a\" | \"b\")^5\nY = \"aaaaa\"", "X", "Y", 30)
  :compared(_, Likeness { equal_sizes: 5, difference: some((ours, theirs)) }) =
    comparison else panic("they differ at size 5")
  drawn = Set.of(ours.drawn.map(one => Figure.of(our_grammar, one).spelled()))
  expect (ours.count, ours.drawn.size, drawn.size, theirs.count) == (31, 12, 12, 0)
  expect not drawn.has("aaaaa")
}

test "a difference is found beyond the galleries, and a lookup agrees" {
  expect said(balanced, "S", "M") == "at 8: 2 (aabbbbaa bbaaaabb), 0 ()"
  expect answer_in(balanced, "aabbbbaa", name: "M") is :counted(8, count, [], _) and count.is_zero()
}

test "it compares exactly 6,000 constructions, and no more" {
  set_time_limit(120s)
  text = "A = X^3 \"a\" (empty | empty | empty | empty | empty | empty)\nB = \"a\"\nC = A | \"b\"\n"
    + "D = A | empty\nE = B | empty\nX = {List.filled(10, "empty").join(" | ")}"
  expect said(text, "A", "B") == "same below 31" and said(text, "B", "A") == "same below 31"
  expect said(text, "C", "B") == "same below 1" and said(text, "B", "C") == "same below 1"
  expect said(text, "D", "E") == "same below 1" and said(text, "E", "D") == "same below 1"
}

test "it stops before a size that either one doesn't count or draw" {
  expect said("A = a*\nB = a* | a^30 a^11 b", "A", "B", largest: 100) == "same below 41"
  intricate = "A = a*\nB = (a (empty^30)^7)*"
  expect said(intricate, "A", "B") == "same below 4" and said(intricate, "B", "A") == "same below 4"
  expect said("A = empty\nB = (empty | empty)^13", "A", "B") == "same below 0"
}

test "a definition that's refused or missing gets no verdict" {
  text = "A = a\nEndless = (a?)*\nUnfinished = n(Unfinished)"
  expect ["Endless", "Unfinished", "Gone"].map(other => said(text, "A", other))
    == ["refused", "refused", "missing"]
}
