import test_tabs { css, role, wait }
import ../checks/samples { sums, words }
import ../steps { click, look_up, lookup_answer, marked, open_page, open_with, pictures, write }

with test_tabs

const twice = "It has size 4, and 2 constructions of Word build it."

test "a word's size and constructions are given, and each is drawn" {
  tab = open_with(words)
  expect lookup_answer(tab) == "" and pictures(tab, "#lookup") == []
  for typed in ["abab", `"abab"`, `"ab" "a" "b"`] {
    expect look_up(tab, typed) == twice and pictures(tab, "#lookup") == ["abab", "abab"]
  }

  // The ab that Word's own clause builds comes first in one, and last in the other.
  own = [1, 2].map(i => tab.texts(css("#lookup li:nth-child({i}) .mark text")).join(" "))
  expect own[0].starts_with(`Word Any ("a" | "b")* a b Any`)
    and own[1].ends_with(`a b Any ("a" | "b")*`)

  for (typed, size) in [("bbaa", 4), ("abc", 3), ("empty", 0)] {
    expect look_up(tab, typed) == "It has size {size}, and no construction of Word builds it."
    expect pictures(tab, "#lookup") == []
  }

  click(tab, role(:tab, "Any"))
  expect look_up(tab, "empty") == "It has size 0, and 1 construction of Any builds it."
  expect pictures(tab, "#lookup") == ["ε"]
}

test "an object can be looked up as the page draws it" {
  tab = open_with(sums)
  drawn = tab.texts(css(".twins .object text")).join(" ")
  expect drawn == "1 + 1 + 1"
  expect look_up(tab, drawn) == "It has size 5, and 2 constructions of Sum build it."
  expect pictures(tab, "#lookup") == ["1+1+1", "1+1+1"]

  write(tab, `S = ε | "a" S "b" S`)
  expect look_up(tab, "ε") == "It has size 0, and 1 construction of S builds it."
}

test "a space that's a letter is typed as a space, and needs quotes at either end" {
  tab = open_with(`G = ("a" | " ")*`)
  for (typed, size) in [("ε a ε", 1), ("a ε a", 4), (`" a "`, 3)] {
    expect look_up(tab, typed) == "It has size {size}, and 1 construction of G builds it."
  }

  expect look_up(tab, "a␣a") == "It has size 3, and no construction of G builds it."
}

test "when nothing builds an object, a bracket that's apart from a node's name is mentioned" {
  tab = open_with("T = leaf | node(T, T)")
  expect look_up(tab, "node (leaf, leaf)")
    == "It has size 3, and no construction of T builds it. A node’s bracket has to touch its name."
  expect look_up(tab, "node(leaf)") == "It has size 2, and no construction of T builds it."

  write(tab, "R = node (leaf, leaf)")
  expect look_up(tab, "node (leaf, leaf)") == "It has size 3, and 1 construction of R builds it."
}

test "a lookup goes up to size 40, however far the counts go" {
  set_time_limit(120s)
  tab = open_with(words)
  click(tab, "Count up to size 10")
  tab.paste("Look up an object", "ab".repeat(20))
  wait(1s)
  expect lookup_answer(tab)
    == "It has size 40, and 20 constructions of Word build it. Twelve different ones are drawn."
  expect pictures(tab, "#lookup") == List.filled(12, "ab".repeat(20))
  expect look_up(tab, "ab".repeat(20) + "a")
    == "Too large to look up, with size 41 and 41 pieces. The most is size 40 and 100 pieces."
  expect pictures(tab, "#lookup") == []
}

test "what isn't one object is refused with the reason, and an empty field gets no answer" {
  tab = open_with(words)
  refusals = [
    (`"a"*`, "*. An object can't have a repeat."),
    (`"a" | "b"`, "|. A choice gives several objects."),
    (`"a" Any`, "Any. A name stands for many objects."),
    (`"ab`, `"ab. This quote is never closed.`),
  ]

  for (typed, why) in refusals {
    expect look_up(tab, typed).starts_with("Can’t be looked up because of {why}")
  }

  expect look_up(tab, "") == "" and look_up(tab, "  ") == ""
}

test "a long number is given in full, even if its constructions can't be drawn" {
  set_time_limit(120s)
  tab = open_with(`W = ("a" | "a" | "a")*`)
  expect look_up(tab, "a".repeat(40)).contains("and 12 157 665 459 056 928 801 constructions of W")
  write(tab, `W = ("a" (empty^30)^15 | "a")*`)
  expect look_up(tab, "aa")
    == "It has size 2, and 4 constructions of W build it. All but 3 are too intricate to draw."
  write(tab, `W = (("a" | "a") (empty^30)^15)*`)
  expect lookup_answer(tab)
    == "It has size 2, and 4 constructions of W build it. They’re too intricate to draw."
  expect pictures(tab, "#lookup") == []
}

test "the example of brackets reads them as letters, and the example of trees as brackets" {
  tab = open_page()
  expect look_up(tab, "node(leaf, node(leaf, leaf))")
    == "It has size 2, and 1 construction of Tree builds it."
  click(tab, "Examples")
  click(tab, "Balanced brackets")
  expect look_up(tab, "(()())") == "It has size 3, and 1 construction of Word builds it."
}

test "clicks and arrow keys in a lookup's pictures highlight the clause" {
  tab = open_with(sums)
  _ = look_up(tab, "1+1+1+1")
  expect pictures(tab, "#lookup").size == 5
  click(tab, css("#lookup li:nth-child(4) g:last-of-type"))
  expect marked(tab) == `"1"` and tab.count(css("#lookup li:nth-child(4) .lit")) == 2
  expect tab.count(css("#lookup .lit")) == 2
  tab.press_in(css("#lookup li:nth-child(4) .picture"), "right")
  expect marked(tab) == `Sum"+"Sum`
}

test "each part of a word's steps highlights its clause, in a lookup and in the twins below it" {
  set_time_limit(120s)
  tab = open_page()
  click(tab, "Examples")
  click(tab, "As many a as b")
  _ = look_up(tab, "aabbbbaa")
  choices = ["empty", `"a"S"b"S`, `"b"S"a"S`]

  // Each picture's marks in reading order, by the number of the choice that built them.
  cards = [
    ("#lookup", "2222112112333311311311"),
    (".twins li:first-child", "221122211211"),
    (".twins li:last-child", "223311311211"),
  ]

  for (card, numbers) in cards {
    expect tab.count(css("{card} g")) == numbers.size
    for i, number in numbers.bytes {
      tab.click(css("{card} g:nth-of-type({i + 1})"))
      expect marked(tab) == choices[number - '1']
    }
  }
}

test "an answer goes as soon as its object or its notepad changes, and a new one follows" {
  tab = open_with(words)
  expect look_up(tab, "abab") == twice
  tab.press_in("Look up an object", "a")
  expect lookup_answer(tab) == "Looking…" and pictures(tab, "#lookup") == []
  expect look_up(tab, "abab") == twice

  tab.type("Definitions", `Word = "ab"*`)
  expect not lookup_answer(tab).contains("2 constructions")
  wait(1s)
  expect lookup_answer(tab) == "It has size 4, and 1 construction of Word builds it."
  tab.press_in("Definitions", "(")
  wait(1s)
  expect lookup_answer(tab) == "" and pictures(tab, "#lookup") == []
}

test "a lookup stays with its definition's name, even while that's refused" {
  tab = open_with(`A = "a"*`)
  said = look_up(tab, "aa")
  write(tab, `B = "a"*`)
  expect tab.value("Look up an object") == "" and lookup_answer(tab) == ""
  write(tab, `A = ("a"?)*`)
  expect tab.count(css("#lookup")) == 0
  write(tab, `A = "a"*`)
  expect tab.value("Look up an object") == "aa" and lookup_answer(tab) == said
}
