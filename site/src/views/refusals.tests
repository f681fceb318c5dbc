import test_tabs { css }
import ../steps { column, marked, open_with, pictures, write }

with test_tabs

test "an infinite definition is refused with its reason and examples, until it's mended" {
  tab = open_with(`Word = "x" ("a"?)*`)
  expect tab.texts(css(".refusal h2")) == ["Word has infinitely many constructions of size 1"]
  expect tab.has_text(css(".refusal"), `("a"?)* repeats something that can have size 0`)
  expect marked(tab) == `("a"?)*`
  expect pictures(tab, ".refusal") == ["x", "x", "x"]
  expect tab.is_visible("and so on, forever, all of size 1")
  expect tab.count(css(".refusal li:nth-child(3) .is-step")) == 4
  expect column(tab, 2) == [] and tab.count(css(".sequence, .shelf")) == 0

  write(tab, `Word = "x" "a"*`)
  expect tab.count(css(".refusal")) == 0 and column(tab, 2)[..3] == ["0", "1", "1"]
}
