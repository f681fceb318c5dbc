import codec
import test_tabs { BrowserTab, open_blank_tab, open_tab, wait }
import ../checks/samples { words }
import ../steps { click, column, compare, comparison_answer, look_up, lookup_answer }
import ../steps { open_page, open_with, write }

with test_tabs

test "a link opens the same notepad and guess for someone else, who can then edit it" {
  tab = open_with("# Csempék\nSáv = ([1] | [3])*")
  tab.type("Guess a formula", "a(n-1) + a(n-3)")
  click(tab, "Copy a link")
  link = tab.copied() else panic("it was copied")

  friend = open_tab("/?from=circle#" + (link.cut('#').1 else ""), browser: "friend")
  wait(1s)
  expect column(friend, 2)[..7].join(" ") == "1 1 1 2 3 4 6"
  expect friend.value("Guess a formula") == "a(n-1) + a(n-3)"

  // A test can't serve the page from a folder, so the query stands in for the rest of the address.
  expect friend.address().starts_with("/?from=circle")
  write(friend, "A = a")
  friend.reload()
  wait(1s)
  expect friend.value("Definitions") == "A = a"
}

test "a damaged link says so, and leaves the open notepad alone" {
  tab = open_with("A = a")
  tab.visit("/#eyJ0ZXh0Ijoi")
  wait(1s)
  expect tab.is_visible("That link doesn’t hold a notepad. It may have been cut short.")
  expect tab.value("Definitions") == "A = a"
}

// What's in the two checks' fields, and their answers.
fn checks_in(tab: BrowserTab) -> List<Text> {
  wait(1s)
  fields = ["Look up an object", "Compare with"].map(field => tab.value(field))
  fields + [lookup_answer(tab), comparison_answer(tab)]
}

test "the checks come back after a reload, in a link and in another tab" {
  set_time_limit(120s)
  tab = open_with(words.replace(`Bad = "a"+ "b" Any`, "Bad = Good"))
  watcher = open_page()
  filled: List<Text> = ["abab", "Bad", look_up(tab, "abab"), compare(tab, "Bad")]
  expect filled[2].contains("2 constructions") and filled[3].contains("up to size 10.")
  expect checks_in(watcher) == filled
  tab.reload()
  expect checks_in(tab) == filled

  click(tab, "Copy a link")
  link = tab.copied() else panic("it was copied")
  expect checks_in(open_tab("/#" + (link.cut('#').1 else ""), browser: "friend")) == filled
}

test "a notepad or a link from before the checks opens with neither filled in" {
  sheet = `{"text":"A = a*\nB = a+","guesses":{"A":"1"}}`
  tab = open_blank_tab()
  if each(true, false) {
    tab.store(:local, "notepads", `{"sheets":[{"id":"x","sheet":` + sheet + `}],"last_open":"x"}`)
    tab.visit("/")
  } else {
    tab.visit("/#" + codec.base64_url(sheet))
  }

  expect checks_in(tab) == ["", "", "", ""]
  expect tab.value("Definitions") == "A = a*\nB = a+" and tab.value("Guess a formula") == "1"
}

// Expects this JSON after the text, in the saved notepad and in its link.
fn expect_entries(tab: BrowserTab, entries: Str) {
  sheet = `{"text":"A = a*\nB = a+",` + entries + "}"
  click(tab, "Copy a link")
  expect tab.copied() is some(link) and link.cut('#').1 == codec.base64_url(sheet)
  expect tab.stored(:local, "notepads") is some(library) and library.contains(sheet)
}

test "a guess, a lookup and a rival are saved by their definition's name, until they're cleared" {
  tab = open_page()
  tab.click("My notepads")
  click(tab, "New notepad")
  write(tab, "A = a*\nB = a+")
  tab.type("Guess a formula", "1")
  _ = (look_up(tab, "a a"), compare(tab, "B"))
  expect_entries(tab, `"guesses":{"A":"1"},"lookups":{"A":"a a"},"rivals":{"A":"B"}`)

  tab.type("Guess a formula", "")
  _ = (look_up(tab, ""), compare(tab, "none"))
  expect_entries(tab, `"guesses":{},"lookups":{},"rivals":{}`)
}
