import test_tabs { css, role }
import ../steps { click, column, open_page }

with test_tabs

test "an example opens on its first definition, with its own guess" {
  tab = open_page()
  click(tab, "Examples")
  click(tab, "Words that contain ab")
  click(tab, role(:tab, "Any"))
  click(tab, "Examples")
  click(tab, "Words that contain ab")
  expect column(tab, 2)[..5] == ["0", "0", "1", "4", "12"]
  expect tab.value("Guess a formula") == "2^n - n - 1"

  click(tab, "Examples")
  click(tab, "Balanced brackets")
  expect tab.value("Guess a formula") == "" and tab.count(css("#size-3 .picture")) == 5
}
