import test_tabs { css }
import ../steps { click, column, open_page, open_with, pictures, write }

with test_tabs

test "each gallery has as many pictures as the table and its heading say" {
  tab = open_page()
  expect tab.texts(css(".shelf h3 small"))
    == ["just 1", "just 1", "all 2", "all 5", "all 14", "all 42"]
  for size in 0..=5 {
    expect "{tab.count(css("#size-{size} .picture"))}" == column(tab, 2)[size]
  }

  expect pictures(tab, "#size-2")
    == ["node(leaf, node(leaf, leaf))", "node(node(leaf, leaf), leaf)"]
  expect tab.count(css("#size-3 .is-node")) == 15 and tab.count(css("#size-3 .is-bud")) == 20
  expect tab.count(css("#size-3 line")) == 30
}

test "strings are drawn letter by letter" {
  tab = open_with(`Word = ("a" | "ba")* "b"?`)
  expect pictures(tab, "#size-3") == ["aab", "bab", "aaa", "aba", "baa"]
  expect tab.texts(css("#size-3 .is-letter text")).join("") == "aabbabaaaababaa"
}

test "strips are drawn tile by tile, and a size with no objects has no gallery" {
  tab = open_with("Strip = ([2 red] | [3])*")
  expect pictures(tab, "#size-5") == ["[2 red][3]", "[3][2 red]"]
  expect tab.attribute(css("#size-5 li:first-child .paint-red"), "width") == "40"
  expect tab.attribute(css("#size-5 li:first-child .paint-wood"), "width") == "60"
  expect tab.count(css("#size-0")) == 1 and tab.count(css("#size-1")) == 0
}

test "the steps behind each object can be shown" {
  tab = open_page()
  click(tab, "How they’re built")
  expect tab.texts(css("#size-1 .is-step text")) == ["Tree₂", "Tree₁", "Tree₁"]
}

test "words of U and D are paths, which go back to being words when a letter isn't a step" {
  tab = open_with(`P = empty | "U" P "D" P`)
  expect tab.attribute(css("#size-2 g:first-of-type path"), "d") == "M-7 7 7 -7"
  click(tab, "Objects")
  expect tab.texts(css("#size-2 text")) == ["U", "D"]
  click(tab, "Paths")
  write(tab, `P = empty | "U" P "x" P`)
  expect tab.texts(css("#size-2 text")) == ["U", "x"] and not tab.is_visible("Paths")
}

test "a divider shows where the first word of a pair ends" {
  tab = open_with("P = (W, W)\nW = \"a\"+")
  expect pictures(tab, "#size-3") == ["•(a; a, a)", "•(a, a; a)"]
  expect tab.count(css("#size-3 .is-divider")) == 2 and tab.count(css(".twins, .twin")) == 0
}

test "a ternary tree has no dividers" {
  tab = open_with("T = leaf | node(T, T, T)")
  expect [1, 4, 7, 10].map(size => column(tab, 2)[size]) == ["1", "1", "3", "12"]
  expect pictures(tab, "#size-10").size == 12 and tab.count(css(".is-divider")) == 0
}

test "a triple of words has two dividers, unless each word is one letter" {
  tab = open_with("P = (W, W, W)\nW = \"a\"+")
  expect pictures(tab, "#size-3") == ["•(a, a, a)"] and tab.count(css("#size-3 .is-divider")) == 0
  expect pictures(tab, "#size-4").sorted() == ["•(a, a; a; a)", "•(a; a, a; a)", "•(a; a; a, a)"]
  for i in 1..=3 {
    expect tab.count(css("#size-4 li:nth-child({i}) .is-divider")) == 2
  }

  expect tab.count(css(".twins, .twin")) == 0 and tab.count(css(".no-twins")) == 1
}
