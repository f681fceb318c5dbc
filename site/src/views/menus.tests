import test_tabs { css, role }
import ../steps { click, column, comparison_answer, look_up, open_page, pictures }

with test_tabs

test "an example opens on its first definition, with its own guess" {
  tab = open_page()
  click(tab, "Examples")
  click(tab, "Words that contain ab")
  click(tab, role(:tab, "Any"))
  click(tab, "Examples")
  click(tab, "Words that contain ab")
  expect column(tab, 2)[..5] == ["0", "0", "1", "4", "12"]
  expect tab.value("Guess a formula") == "2^n - n - 1"

  click(tab, "Examples")
  click(tab, "Balanced brackets")
  expect tab.value("Guess a formula") == "" and tab.count(css("#size-3 .picture")) == 5
}

test "a trap opens on a comparison that finds what the galleries don't show" {
  tab = open_page()
  click(tab, "Examples")
  click(tab, "As many a as b")
  expect comparison_answer(tab)
    == "S and M first differ at size 8. Only S builds 2 objects of that size. "
      + "M has nothing of its own at that size."
  expect pictures(tab, "#comparison").sorted() == ["aabbbbaa", "bbaaaabb"]
  expect tab.is_visible("An example. Try changing it!") and tab.count(css("#size-8")) == 0
  click(tab, role(:tab, "M"))
  expect look_up(tab, "aabbbbaa") == "It has size 8, and no construction of M builds it."
}
