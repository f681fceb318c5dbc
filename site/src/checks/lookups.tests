import ../pictures/helpers { Counted, counted }
import ./samples { answer_in, brackets, sums, words }

fn said(text: Str, typed: Str, name: Str = "") -> Text {
  match answer_in(text, typed, name: name) {
    :refused(_, _) => "refused"
    :too_large(size, pieces) => "too large: size {size}, {pieces} pieces"
    :given_up(_) => "given up"
    :counted(size, count, _, _) => "size {size}: {count}"
  }
}

test "a word has one construction for each ab in it" {
  for typed in ["abab", `"abab"`, `"ab" "a" "b"`] { expect said(words, typed) == "size 4: 2" }
  expect ["bbaa", "abc", "empty"].map(typed => said(words, typed))
    == ["size 4: 0", "size 3: 0", "size 0: 0"]
  expect said(words, "empty", name: "Any") == "size 0: 1"
  expect said(words, "ab".repeat(20)) == "size 40: 20"
  expect said(words, "ab".repeat(20) + "a") == "too large: size 41, 41 pieces"
  for typed in [`"a"*`, `"a" | "b"`, `"a" Any`, `"ab`] { expect said(words, typed) == "refused" }
}

test "spaces and ε among plain letters are ignored, each unless the definition uses it" {
  expect said(sums, "1 + 1 + 1") == "size 5: 2"

  nested = `S = ε | "a" S "b" S`
  expect ["ε", "ϵ", "aεb", "a b a b", "abc", `"a b"`].map(typed => said(nested, typed))
    == ["size 0: 1", "size 0: 1", "size 2: 1", "size 4: 1", "size 3: 0", "size 3: 0"]

  with_both = `G = ("a" | " " | "ε")*`
  expect ["a a", "aε", "ε", "aϵ"].map(typed => said(with_both, typed))
    == ["size 3: 1", "size 2: 1", "size 1: 1", "size 1: 1"]

  // Only the letters of the definition that's asked about matter, with those that it uses.
  several = "A = \"a\"*\nB = A G\n{with_both}"
  expect said(several, "a a") == "size 2: 1" and said(several, "a a", name: "B") == "size 3: 2"
}

test "the number is exact, however many constructions there are" {
  expect said(sums, "1+1+1+1") == "size 7: 5"
  expect said(sums, "1+".repeat(19) + "1") == "size 39: 1767263190"
  expect said(`W = ("a" | "a" | "a")*`, "a".repeat(40)) == "size 40: 12157665459056928801"
  expect said("W = (\"a\" (B^30)^4)*\nB = empty | empty", "a".repeat(40))
    == "size 40: {Nat.from_u64(2).pow(4800)}"
}

test "the size goes by the notepad's size lines" {
  expect said(brackets, "(()())") == "size 3: 1" and said(brackets, "())(") == "size 2: 0"
  expect said(brackets, "(".repeat(40) + ")".repeat(40)) == "size 40: 1"
  expect said("A = a\nB = b\nsize b = 7", "a b c") == "size 9: 0"
}

test "an object can have 100 pieces, and its gaps aren't among them" {
  text = "T = empty | node(empty, bud(bud(T, empty), empty), empty) | tip(leaf)\nsize bud = 0"
  nested = "node(empty, bud(bud(".repeat(33) + "CORE" + ", empty), empty), empty)".repeat(33)
  expect said(text, nested.replace("CORE", "empty")) == "size 33: 1"
  expect said(text, nested.replace("CORE", "tip")) == "size 34: 0"
  expect said(text, nested.replace("CORE", "tip(leaf)")) == "too large: size 35, 101 pieces"
  expect said(brackets, ")".repeat(100)) == "size 0: 0"
  expect said(brackets, ")".repeat(101)) == "too large: size 0, 101 pieces"
}

test "two objects are the same just as they are for ambiguity" {
  trees = "T = node(T?, T?)\nL = node(L?, empty)"
  expect said(trees, "node(empty, node(empty, empty))") == "size 2: 1"
  expect said(trees, "node(empty, node(empty, empty))", name: "L") == "size 2: 0"
  expect said(trees, "node") == "size 1: 0" and said("T = node(T*)", "node") == "size 1: 1"

  threes = "T = leaf | node(T, T, T) | node(T^3)"
  expect ["node(leaf, leaf, leaf)", "node(leaf leaf leaf)", "node(leaf, leaf leaf)"].map(
    typed => said(threes, typed)
  ) == ["size 4: 2", "size 4: 2", "size 4: 0"]

  strips = "S = ([1] | [2 red])*"
  expect said(strips, "[1] [2 red]") == "size 3: 1" and said(strips, "[1] [2]") == "size 3: 0"
}

test "a long chain of definitions is no obstacle" {
  chain = List.filled_by(400, i => "A{i} = A{i + 1}").join("\n")
  expect said("{chain}\nA400 = empty | \"a\" A0", "a".repeat(40)) == "size 40: 1"
}

test "a lookup that runs out of steps gives no number" {
  Counted { notes, grammar, exhibit, .. } = counted(sums, largest: 0)
  expect look_up(notes, grammar, exhibit.counts.finite, "1+1+1+1", steps: 100) == :given_up(7)
}

fn number_drawn(text: Str, typed: Str) -> Int {
  :counted(_, _, drawn, _) = answer_in(text, typed) else panic("it's counted")
  drawn.size
}

test "every construction is drawn, up to twelve" {
  expect [0, 1, 2, 11, 12, 13].map(times => number_drawn(words, "b" + "ab".repeat(times)))
    == [0, 1, 2, 11, 12, 12]
  expect number_drawn(words, "ab".repeat(20)) == 12
  expect number_drawn(sums, "1+".repeat(19) + "1") == 12
  expect number_drawn(brackets, "(".repeat(40) + ")".repeat(40)) == 1
}

test "only the constructions that are too intricate go undrawn" {
  expect number_drawn("W = (\"a\" (B^30)^4)*\nB = empty | empty", "a".repeat(40)) == 0

  // The first choice takes about 900 rules, so there's only room for it once.
  text = `W = ("a" (empty^30)^15 | "a")*`
  expect said(text, "aaaa") == "size 4: 16" and number_drawn(text, "aaaa") == 5
}
