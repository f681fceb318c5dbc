import test_tabs { BrowserTab, css }
import ../steps { open_page }

with test_tabs

fn attributes(tab: BrowserTab, selector: Str, names: [Str]) -> Text {
  names.map(name => tab.attribute(css(selector), name) else "").join(" ")
}

test "a node is drawn above its two leaves, with an edge to each" {
  tab = open_page()
  places = [1, 2, 3].map(i => attributes(tab, "#size-1 g:nth-of-type({i})", ["transform"]))
  expect places == ["translate(15.5 11)", "translate(8 34)", "translate(23 34)"]
  edges =
    [1, 2].map(i => attributes(tab, "#size-1 line:nth-of-type({i})", ["x1", "y1", "x2", "y2"]))
  expect edges == ["15.5 11 8 34", "15.5 11 23 34"]
}

test "a mark has the ink of its clause in the list" {
  tab = open_page()
  expect tab.texts(css(".clauses .ink-0")) == ["Tree = leaf"]
  expect tab.texts(css(".clauses .ink-1")) == ["Tree = node(Tree, Tree)"]
  expect tab.count(css("#size-3 .is-bud.ink-0")) == 20
    and tab.count(css("#size-3 .is-node.ink-1")) == 15
}
