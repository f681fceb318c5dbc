import test_tabs { css }
import ../steps { click, open_page, open_with, write }

with test_tabs

test "the page says what commas do, and they do that" {
  tab = open_with("T = leaf | node(T+, T+)")
  expect tab.is_visible(
    "Commas keep a node’s places apart, so node(A+, A+) is a pair of rows. "
      + "A row of children is written without them, as in node(A A+)."
  )
  expect tab.count(css(".no-twins")) == 1
  write(tab, "T = leaf | node(T+ T+)")
  expect tab.has_text(css(".twins"), "T is ambiguous")
  write(tab, "T = leaf | node(T T+)")
  expect tab.count(css(".no-twins")) == 1 and tab.count(css(".is-divider")) == 0
}

test "the help for guesses explains skipping, with a guess that does skip" {
  tab = open_with(`D = ("aa" | "bb")*`)
  click(tab, "Writing a guess")
  help = ".editor details:nth-of-type(2) p:first-of-type"
  expect tab.has_text(css(help), "A size with no objects is skipped if the guess has no value")
  tab.type("Guess a formula", tab.texts(css("{help} code")).join(""))
  expect tab.has_text(css(".verdict.agrees"), "Some sizes with no objects were skipped.")
}

test "the help explains both checks" {
  tab = open_page()
  click(tab, "Checking what it builds")
  help = tab.texts(css(".editor details:last-of-type p"))
  expect help[0].starts_with("Look up an object") and help[0].contains("size 40 and 100 pieces")
  expect help[1].contains("spaces, ε and ϵ are ignored")
  expect help[2].starts_with("Compare with") and help[2].ends_with("isn’t a proof.")
}
