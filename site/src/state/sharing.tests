import test_tabs { open_tab, wait }
import ../steps { click, column, open_page, open_with, write }

with test_tabs

test "a link opens the same notepad and guess for someone else, who can then edit it" {
  tab = open_with("# Csempék\nSáv = ([1] | [3])*")
  tab.type("Guess a formula", "a(n-1) + a(n-3)")
  click(tab, "Copy a link")
  link = tab.copied() else panic("it was copied")

  friend = open_tab("/?from=circle#" + (link.cut('#').1 else ""), browser: "friend")
  wait(1s)
  expect column(friend, 2)[..7].join(" ") == "1 1 1 2 3 4 6"
  expect friend.value("Guess a formula") == "a(n-1) + a(n-3)"

  // A test can't serve the page from a folder, so the query stands in for the rest of the address.
  expect friend.address().starts_with("/?from=circle")
  write(friend, "A = a")
  friend.reload()
  wait(1s)
  expect friend.value("Definitions") == "A = a"
}

test "a damaged link says so, and leaves the open notepad alone" {
  tab = open_with("A = a")
  tab.visit("/#eyJ0ZXh0Ijoi")
  wait(1s)
  expect tab.is_visible("That link doesn’t hold a notepad. It may have been cut short.")
  expect tab.value("Definitions") == "A = a"
}
