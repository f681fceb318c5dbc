import test_tabs { css, role }
import ../steps { click, marked, open_page, open_with, write }

with test_tabs

const hint = "Click any part of a picture to find the clause that built it."

// One mark, by its picture's place in the gallery of that size and its own place in the picture.
fn mark(size: Int, picture: Int, number: Int) -> Text {
  css("#size-{size} li:nth-child({picture}) g:nth-of-type({number})")
}

test "clicking a node highlights its clause, and the subtree that the clause built" {
  tab = open_page()
  click(tab, mark(2, 1, 3))
  expect marked(tab) == "node(Tree,Tree)"
  expect tab.has_text(css(".picked"), "Built by node(Tree, Tree), choice 2 of Tree on line")
  expect tab.count(css(".lit")) == 3 and tab.count(css("#size-2 li:first-child .lit")) == 3

  click(tab, mark(2, 1, 2))
  expect marked(tab) == "leaf" and tab.count(css(".lit")) == 1
  click(tab, mark(2, 1, 2))
  expect marked(tab) == "" and tab.texts(css(".picked")) == [hint]
}

test "a tile leads to a choice inside brackets, and a letter to another definition" {
  tab = open_with("Strip = ([1] | [2] | Név)*\nNév = \"é\" \"ő\" | \"x\"")
  click(tab, css(`.picture[aria-label="[2]"] g`))
  expect marked(tab) == "[2]"
  expect tab.texts(css(".picked")) == ["Built by [2], a choice inside Strip on line 1."]
  click(tab, css(`.picture[aria-label="éő"] g:last-of-type`))
  expect marked(tab) == `"é""ő"`
  expect tab.texts(css(".picked")) == [`Built by "é" "ő", choice 1 of Név on line 2.`]
}

test "a clause in the list lights up all that it built" {
  tab = open_page()
  click(tab, "choice 1 of Tree: leaf")
  expect tab.count(css("#size-3 .lit")) == 20 and tab.count(css(".is-node.lit")) == 0
  click(tab, "Clear the highlight")
  expect tab.count(css(".lit")) == 0
}

test "the arrow keys go through a picture, and Escape lets go" {
  tab = open_page()
  tab.press_in(css("#size-1 .picture"), "right")
  expect marked(tab) == "node(Tree,Tree)"
  tab.press("left")
  expect marked(tab) == "leaf"
  tab.press("escape")
  expect marked(tab) == ""
}

test "a pick doesn't outlive its text or its definition" {
  tab = open_with("A = a | b | c B\nB = d")
  click(tab, mark(2, 1, 1))
  expect marked(tab) == "cB"
  click(tab, role(:tab, "B"))
  expect marked(tab) == "" and tab.count(css(".lit")) == 0
  click(tab, mark(1, 1, 1))
  write(tab, "B = e")
  expect marked(tab) == "" and tab.texts(css(".picked")) == [hint]
}
