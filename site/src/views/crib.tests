import test_tabs { css }
import ../steps { open_with, write }

with test_tabs

test "the page says what commas do, and they do that" {
  tab = open_with("T = leaf | node(T+, T+)")
  expect tab.is_visible(
    "Commas keep a node’s places apart, so node(A+, A+) is a pair of rows. "
      + "A row of children is written without them, as in node(A A+)."
  )
  expect tab.count(css(".no-twins")) == 1
  write(tab, "T = leaf | node(T+ T+)")
  expect tab.has_text(css(".twins"), "T is ambiguous")
  write(tab, "T = leaf | node(T T+)")
  expect tab.count(css(".no-twins")) == 1 and tab.count(css(".is-divider")) == 0
}
