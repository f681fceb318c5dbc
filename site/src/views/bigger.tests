import test_tabs { BrowserTab, css }
import ../steps { click, open_page, open_with, pictures, write }

with test_tabs

fn caption(tab: BrowserTab) -> Text { tab.texts(css(".extent")).join("") }

test "paging through a size meets each of its objects once" {
  set_time_limit(120s)
  tab = open_with(`Word = ("a" | "b")*`)
  expect caption(tab) == "Numbers 1 to 12 of the 128 of size 7." and tab.is_disabled("Previous")
  var seen = pictures(tab, "#bigger")
  while tab.is_enabled("Next") {
    tab.click("Next")
    seen += pictures(tab, "#bigger")
  }

  expect caption(tab) == "Numbers 121 to 128 of the 128 of size 7."
  expect seen.size == 128 and Set.of(seen).size == 128 and seen.all(word => word.size == 7)
  tab.click("Previous")
  expect tab.texts(css("#bigger li:first-child small")) == ["No. 109"]

  // That's 108 in binary.
  expect pictures(tab, "#bigger")[0] == "bbabbaa"
}

test "a size in the table leads to its pictures, which can be picked at random" {
  tab = open_page()
  click(tab, "See size 20")
  expect tab.bounding_box(css("#bigger")).y < 300.0
  click(tab, "At random")
  expect caption(tab) == "12 picked at random from the 6 564 120 420 of size 20."
  expect tab.count(css("#bigger .is-node")) == 12 * 20
  before = pictures(tab, "#bigger")
  click(tab, "At random")
  expect pictures(tab, "#bigger") != before
  tab.type("Size to browse", "1")
  expect caption(tab) == "12 picked at random from the 429 of size 7."
  click(tab, "In order")
  expect caption(tab) == "Numbers 1 to 12 of the 429 of size 7."
}

test "browsing starts over when an edit or a lower limit takes its place away" {
  tab = open_with(`Word = ("a" | "b")*`)
  click(tab, "See size 12")
  click(tab, "Next")
  write(tab, `Word = "a"*`)
  expect caption(tab) == "The only one of size 12." and pictures(tab, "#bigger") == ["a".repeat(12)]
  click(tab, "Count up to size 10")
  expect caption(tab) == "The only one of size 9."
  write(tab, `Word = "a"`)
  expect tab.count(css("#bigger")) == 0
}

test "a definition with no gallery says why" {
  tab = open_with("A = (a | b)^9")
  expect tab.texts(css(".no-gallery")) == ["Even size 9 has too many to draw them all."]
  write(tab, "A = [30] [20]")
  expect tab.texts(css(".no-gallery")) == ["There are no objects up to size 30."]
  click(tab, "Count up to size 60")
  expect tab.texts(css(".no-gallery"))
    == ["The smallest objects have size 50, and are too big to draw."]
}
