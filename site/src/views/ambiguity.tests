import test_tabs { css }
import ../steps { click, column, marked, open_with, pictures, write }

with test_tabs

test "two constructions of one string are shown together, until the definition is mended" {
  tab = open_with(`Sum = "1" | Sum "+" Sum`)
  expect pictures(tab, ".twins .cards") == ["1+1+1", "1+1+1"]
  expect tab.texts(css(".twins li:first-child .is-step text")).join(" ")
    == "Sum₂ Sum₁ Sum₂ Sum₁ Sum₁"
  expect tab.texts(css(".twins li:last-child .is-step text")).join(" ")
    == "Sum₂ Sum₂ Sum₁ Sum₁ Sum₁"
  expect tab.has_text(css(".twins"), "It has size 5,") and tab.count(css(".no-twins")) == 0
  click(tab, css(".twins li:last-child g:last-of-type"))
  expect marked(tab) == `"1"`

  write(tab, `Sum = "1" | Sum "+1"`)
  expect tab.count(css(".twins, .twin")) == 0
  expect tab.texts(css(".no-twins"))
    == ["No object is built twice up to size 30. Larger sizes weren’t searched."]
}

test "a gallery keeps every construction, and joins those of one object" {
  tab = open_with(`Word = ("a" | "b")* "a"*`)
  expect pictures(tab, "#size-2") == ["aa", "aa", "aa", "ba", "ba", "ab", "bb"]
  expect column(tab, 2)[2] == "7"
    and tab.texts(css("#size-2 h3 small")) == ["all 7", "of 4 objects"]
  expect tab.count(css("#size-2 .twin")) == 5 and tab.count(css("#size-2 .repeat")) == 3
}

test "three children are the same with commas as without" {
  tab = open_with("T = leaf | node(T, T, T) | node(T^3)")
  expect [1, 4, 7].map(size => column(tab, 2)[size]) == ["1", "2", "12"]
  expect pictures(tab, ".twins .cards") == List.filled(2, "node(leaf, leaf, leaf)")
  expect tab.has_text(css(".twins"), "It has size 4,")
}

test "ε and ϵ are the same alone, and differ inside a longer name" {
  tab = open_with("A = ε | ϵ")
  expect column(tab, 2)[..3].join(" ") == "2 0 0" and tab.has_text(css(".twins"), "It has size 0,")
  write(tab, "A = aε | aϵ")
  expect column(tab, 2)[..3].join(" ") == "0 2 0"
  expect tab.texts(css(".no-twins"))
    == ["No object is built twice up to size 30. Larger sizes weren’t searched."]
}

test "a lone definition with too much of size 0 is neither searched nor compared" {
  tab = open_with("A = (empty | empty)^13")
  expect column(tab, 2)[0] == "8192"
  expect tab.texts(css(".no-twins"))
    == ["There’s too much of size 0 to search for an object that’s built twice."]
  expect tab.texts(css("#comparison option")) == ["none (write another first)"]
}
